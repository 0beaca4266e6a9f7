// A month of visits, handovers and occasions, with who has the key on each day.
import time { Date, YearMonth }
import server/backend { Now, User }
import ../share/wall_time { WallTime, days_after }
import ./forecast { Forecast }
import ./journey { ShownHandover, ShownVisit }
import ./schedule
import ./state { Receipt, State }

pub type What =
  | visit(ShownVisit)
  | handover(ShownHandover)
  | received(name: Text)
  | meeting(occasion_id: Text, title: Text)

pub data Entry { at: WallTime, what: What }

// Who has the key at the end of a day. That's unsure from a handover that has gone wrong.
pub type Keeper = nobody | had(name: Text) | planned(name: Text) | unsure

pub data Day { date: Date, keeper: Keeper, entries: List<Entry> }

// `days` has whole weeks, from Monday to Sunday.
pub data Month { month: YearMonth, today: Date, days: List<Day> }

export query month(_user: User, db: State, now: Now, wanted: YearMonth?) -> Month {
  claim if succeeds {
    every day in result.days { shows_visits_truly(db, db.wall_time(now), now, day.entries) }
  }

  today = db.today(now)
  shown = wanted else today.year_month()
  (first, last) = (shown.first_day().monday(), days_after(shown.last_day().monday(), 6))
  ahead = Forecast(db, now)
  planned = ahead.plan.map(it => journey.show_handover(db, ahead, it))
  receipts = db.key_log.all().values()

  entries = visit_entries(db, ahead, first, last)
    + planned.map(it => Entry { at: it.span.starts, what: :handover(copy it) })
    + receipts.map(it => Entry { at: it.at, what: :received(db.name_of(it.receiver)) })
    + meeting_entries(db, planned, max(first, today), last)

  // A missed extra handover may have happened as soon as it was announced.
  unsure_from = db.key.overdue_receiver(now).map(_ => db.today(db.key.announced_at else now))
  days = first.through(last).map(date => Day {
    date,
    keeper: keeper_on(db, receipts, planned, unsure_from, date, today),
    entries: entries.filter(entry => entry.at.date() == date).sorted_by(entry => entry.at),
  })

  Month { month: shown, today, days }
}

fn visit_entries(db: State, ahead: Forecast, first: Date, last: Date) -> List<Entry> {
  proved require ahead.describes(db) and ahead.plan == db.plan
  claim shows_visits_truly(db, ahead.situation.now, ahead.moment, result)

  (from, until) = (WallTime.start_of(first), WallTime.start_of(days_after(last, 1)))
  in_range = db.visits.all_by(it => it.ends).from(from.minutes).before(until.minutes).to_list()
  in_range.map(((id, visit)) => {
    Entry { at: visit.span.starts, what: :visit(journey.show_visit(db, ahead, id, visit)) }
  })
}

spec fn shows_visits_truly(db: State, now: WallTime, moment: Moment, entries: [Entry]) -> Bool {
  every entry in entries {
    if entry.what is :visit(visit) { journey.is_shown_truly(db, now, moment, visit) }
  }
}

// A meeting at which the key changes hands is shown as that handover instead.
fn meeting_entries(db: State, planned: [ShownHandover], first: Date, last: Date) -> List<Entry> {
  claim every entry in result { entry.what is :meeting(_, _) }

  schedule.meetings(db, first, last)
    .filter(
      it => not planned.any(
        handover => handover.occasion_id == it.occasion and handover.span == it.span
      )
    )
    .map(it => Entry {
      at: it.span.starts,
      what: :meeting(it.occasion, db.occasions.get(it.occasion)?.title else ""),
    })
}

fn keeper_on(
  db: State,
  receipts: [Receipt],
  planned: [ShownHandover],
  unsure_from: Date?,
  date: Date,
  today: Date,
) -> Keeper {
  if unsure_from is some(first) and first <= date { return :unsure }
  due = planned.filter(it => it.span.date() <= date)
  if due.any(it => it.status != :planned) { return :unsure }
  if due.last() is some(last) { return :planned(last.receiver.name) }
  receipt = receipts.last_where(it => it.at.date() <= date) else return :nobody
  name = db.name_of(receipt.receiver)
  if date <= today { :had(name) } else { :planned(name) }
}
