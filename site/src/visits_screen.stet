// Every visit, in a table to search and filter.
import fields
import time { Date }
import extra/data_table { DataTable }
import ../../share/words
import ../../src/account
import ../../src/visit_lists
import ./journey_line { VisitBadge, status_label }
import ./layout { Shell }
import ./parts { BookButton }

data VisitRow {
  id: Text,
  party: Text,
  date: Date,
  hours: Text,
  size: Int,
  guide: Text,
  status: Text,
}

VisitRow is fields.Fields

const columns = [
  data_table.column("party", "Party", cell_class: "wraps"),
  data_table.column("date", "Date"),
  data_table.column("hours", "Time", sortable: false),
  data_table.column("guide", "Guide", filter: true, cell_class: "wraps"),
  data_table.column("status", "Status", filter: true),
  data_table.column("size", "Visitors", numeric: true),
]

view VisitsScreen() at "/visits" in Shell {
  live me = await Server.account.me()
  live shown = await Server.visit_lists.all()
  live statuses = Map.of(@shown, visit => (copy visit.id, copy visit.status))
  live rows = @shown.map(visit => VisitRow {
    id: visit.id,
    party: visit.party,
    date: visit.span.date(),
    hours: words.hours(visit.span),
    size: visit.size,
    guide: visit.guide.name,
    status: status_label(visit.status),
  })

  live table = data_table.table(@rows, row => copy row.id, columns)

  <title>"Visits"</title>
  <header>
    <h1>"Visits"</h1>
    if @me.is_secretary { <BookButton/> }
  </header>
  <DataTable table={@table} label="Visits" empty="No visits have been booked yet.">
    view cell(row, field) {
      match field {
        "party" => <a class="row-link" href="/visits/{row.id}">{row.party}</a>
        "date" => "{words.day(row.date)} {row.date.year}"
        "status" => if @statuses.get(row.id) is some(status) { <VisitBadge status={status}/> }
        else => "{@table.cell_text(row, field)}"
      }
    }
  </DataTable>
}
