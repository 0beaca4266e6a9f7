// The month. A brass band runs through its days, and says who has the key.
import icons { Icon }
import time { YearMonth }
import ../../share/words
import ../../src/account
import ../../src/calendar { Day, Entry, Keeper }
import ../../src/journey { HandoverStatus }
import ./journey_line { status_label }
import ./layout { Shell }
import ./parts { BookButton }

view CalendarScreen(month: YearMonth? = none) at "/calendar" in Shell {
  live me = await Server.account.me()
  live shown = await Server.calendar.month(month)

  <title>"Calendar"</title>
  <header>
    <h1>"{words.month(@shown.month.first_day())} {@shown.month.year}"</h1>
    <div class="row">
      if @shown.month.plus_months(-1) is some(previous) {
        <a class="button icon" href="/calendar?month={previous}" aria-label="Previous month">
          <Icon name={icons.chevron_left}/>
        </a>
      }
      <a class="button" href="/calendar">"Today"</a>
      if @shown.month.plus_months(1) is some(next) {
        <a class="button icon" href="/calendar?month={next}" aria-label="Next month">
          <Icon name={icons.chevron_right}/>
        </a>
      }
    </div>
    if @me.is_secretary { <BookButton/> }
  </header>
  <ol class="month">
    for i, day in @shown.days key day.date.day_number() {
      <DayCell
        day={day}
        is_new_keeper={
          i == 0 or keeper_label(@shown.days[i - 1].keeper) != keeper_label(day.keeper)
        }
        may_book={@me.is_secretary and day.date >= @shown.today}
        class.outside={day.date.year_month() != @shown.month}
        class.past={day.date < @shown.today}
        aria-current={if day.date == @shown.today { "date" }}
      />
    }
  </ol>
  <p class="muted wide-only">
    "The brass band shows who has the key at the end of each day. It's paler where that's still a plan."
  </p>
}

view DayCell(day: Day, is_new_keeper: Bool, may_book: Bool, ...li) {
  <li class.bare={day.entries.is_empty()} ...>
    <h2><span>{words.weekday(day.date).first_bytes(3)}</span>" "<b>{day.date.day}</b></h2>
    if may_book {
      <a
        class="book"
        href="/visits/new?date={day.date}"
        aria-label="Book a visit on {words.day(day.date)}"
      >
        <Icon name={icons.plus}/>
      </a>
    }
    <div class="entries">
      for i, entry in day.entries key i { <EntryLine entry={entry}/> }
    </div>
    <p class="keeper {band(day.keeper)}" class.begins={is_new_keeper}>
      if day.keeper != :nobody and (is_new_keeper or day.date.weekday() == 1) {
        <Icon name={icons.key_round}/>
        <span>{keeper_label(day.keeper)}</span>
      }
    </p>
  </li>
}

view EntryLine(entry: Entry) {
  clock = words.clock(entry.at.time_of_day())

  match entry.what {
    :visit(visit) => {
      is_flagged = visit.status is :flagged(_)
      <a
        class="entry visit"
        class.wrong={is_flagged}
        href="/visits/{visit.id}"
        title={status_label(visit.status)}
      >
        <b>{visit.party}</b>
        <small>"{clock} · {visit.guide.name}{if is_flagged { " · Flagged" } else { "" }}"</small>
      </a>
    }
    :handover(it) => {
      <a class="entry handover" class.wrong={it.status != :planned} href="/key">
        <b>"{it.giver.name} → {it.receiver.name}"</b>
        <small>"{clock} · {it.occasion}{trouble(it.status)}"</small>
      </a>
    }
    :received(name) => <span class="entry quiet">"{name} got the key"</span>
    :meeting(id, title) => <a class="entry quiet" href="/occasions/{id}">"{clock} {title}"</a>
  }
}

table trouble(status: HandoverStatus) -> Str {
  :planned    => ""
  :missed     => " · Missed"
  :called_off => " · Can't happen"
}

fn keeper_label(keeper: Keeper) -> Text {
  match keeper {
    :had(name) | :planned(name) => copy name
    :unsure => "Not sure"
    :nobody => ""
  }
}

table band(keeper: Keeper) -> Literal {
  :had(_)     => "had"
  :planned(_) => "planned"
  :unsure     => "unsure"
  :nobody     => "nobody"
}
