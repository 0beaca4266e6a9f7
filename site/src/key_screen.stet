// Where the key is, and where it has been.
import fields
import locale
import extra/data_table
import ../../share/words
import ../../src/custody { LogLine, Whereabouts }
import ../../src/directory
import ../../src/journey
import ./holder_card { HolderCard }
import ./journey_line { JourneyLine }
import ./layout { Shell }
import ./parts { InviteeWarning }

view KeyScreen() at "/key" in Shell {
  live whereabouts = await Server.custody.whereabouts()
  live log = await Server.custody.log()
  live steps = await Server.journey.to_come()

  <title>"The key"</title>
  <h1>"The key"</h1>
  <HolderCard whereabouts={@whereabouts}/>
  <div class="halves">
    <section>
      <h2>"Where it's going"</h2>
      if @steps.is_empty() {
        <p class="empty">"No visits are booked, so it stays where it is."</p>
      }
      <JourneyLine steps={@steps} has_missed_extra={@whereabouts.is_missed}/>
    </section>
    if @whereabouts.may_announce { <AnnounceForm whereabouts={@whereabouts}/> }
  </div>
  <section>
    <h2>"Where it's been"</h2>
    <KeyLog lines={@log}/>
  </section>
}

view AnnounceForm(whereabouts: Whereabouts) {
  live everyone = Server.directory.volunteers()
  live invitees = Server.directory.invitees()
  var receiver = ""
  live stranded = Server.custody.stranded_by(@receiver)

  <form
    class="card"
    on.submit={
      await Server.custody.announce(@receiver)
      @receiver = ""
    }
  >
    if whereabouts.holder is none {
      <h2>"Who has it now?"</h2>
    } else {
      <h2>"An extra handover"</h2>
      <p class="muted">
        "For when the key goes through a letterbox, or turns up with someone else."
      </p>
    }
    if whereabouts.announced_to is some(earlier) {
      <p class="muted">"This would take the place of the handover to {earlier.name}."</p>
    }
    <label>
      "Who is getting it?"
      <select value={edit @receiver} required>
        <option value="">"Choose a volunteer"</option>
        for person in @everyone else [] if person.id != whereabouts.holder?.id {
          <option value={person.id}>{person.name}</option>
        }
      </select>
    </label>
    if @everyone?.first_where(it => it.id == @receiver) is some(chosen) {
      <InviteeWarning receiver={chosen} invitees={@invitees}/>
    }
    if @stranded is some(visits) and not visits.is_empty() {
      parties = visits.map(visit => "{visit.party} on {words.day(visit.span.date())}")
      <p class="alert warning" role="status">
        "From there, no chain would get the key to {locale.list(parties)}."
      </p>
    }
    <footer><button>"Ask them to confirm"</button></footer>
  </form>
}

data LogRow { number: Int, when: Text, giver: Text, receiver: Text, occasion: Text }

LogRow is fields.Fields

const log_columns = [
  data_table.column("when", "Confirmed", sortable: false),
  data_table.column("receiver", "Received by", sortable: false),
  data_table.column("giver", "From", sortable: false),
  data_table.column("occasion", "Occasion", sortable: false),
]

view KeyLog(lines: [LogLine]) {
  live rows = lines.map(line => LogRow {
    number: line.number,
    when: "{words.day(line.at.date())} {line.at.date().year}, {words.clock(line.at.time_of_day())}",
    giver: if line.giver.is_empty() { "—" } else { copy line.giver },
    receiver: line.receiver,
    occasion: if line.occasion.is_empty() { "—" } else { copy line.occasion },
  })

  live table = data_table.table(@rows, row => "{row.number}", log_columns)

  <data_table.Table table={@table} label="The key's log" empty="It hasn't changed hands yet."/>
  if @table.page_count > 1 { <data_table.Footer table={@table}/> }
}
