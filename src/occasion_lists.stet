// What the screens about occasions show.
import time { Date }
import server/backend { Now, User }
import ../share/wall_time { Span, WallTime, days_after }
import ./access
import ./directory { Person }
import ./occasions { Details, details_of }
import ./schedule
import ./state { Occasion, State }

const dates_shown = 8  // until the whole year is asked for

pub data Listed { key id: Text, details: Details, regulars: List<Person>, next: Date? }

pub data Upcoming {
  span: Span,
  is_called_off: Bool,
  coming: List<Person>,
  skipping: List<Person>,
  away: List<Person>,
  handover: Text?,
}

pub data OccasionPage {
  details: Details,
  regulars: List<Person>,
  dates: List<Upcoming>,
  has_more_dates: Bool,  // The coming year has some that aren't in `dates`.
  may_change: Bool,
  // The volunteers whom this user may add or remove, or speak for on a date.
  speaks_for: List<Person>,
}

// The occasions that have a date still to come, soonest first.
export query all(_user: User, db: State, now: Now) -> List<Listed> {
  wall_now = db.wall_time(now)
  var listed = List<Listed>()
  for row in db.occasions.all() {
    (id, occasion) = (row.key(), row.value())
    if occasion.is_removed { continue }
    spans = spans_to_come(occasion, wall_now)
    if spans.is_empty() and occasion.first.is_over(wall_now) { continue }
    listed.push(Listed {
      id,
      details: details_of(occasion),
      regulars: directory.people(db, schedule.regulars(db, id)),
      next: spans.map(span => span.date()).first_where(date => not occasion.called_off.has(date)),
    })
  }

  listed.sorted_by(it => (it.next is none, it.next else it.details.date, it.details.from))
}

export query one(
  user: User,
  db: State,
  now: Now,
  id: Text,
  whole_year: Bool = false,
) -> OccasionPage {
  occasion = access.occasion(db, id)
  regulars = directory.people(db, schedule.regulars(db, id))
  spans = spans_to_come(occasion, db.wall_time(now))
  count = if whole_year { spans.size } else { min(spans.size, dates_shown) }
  dates = spans[..count].map(span => {
    coming = schedule.people_at(db, id, span.date())
    away = regulars.filter(it => schedule.is_away(db, it.id, span.date()))
    Upcoming {
      span,
      is_called_off: occasion.called_off.has(span.date()),
      coming: regulars.filter(it => coming.has(it.id)),
      skipping: regulars.filter(it => not coming.has(it.id) and not away.has(it)),
      away,
      handover: handover_at(db, id, span),
    }
  })

  OccasionPage {
    details: details_of(occasion),
    regulars,
    dates,
    has_more_dates: count < spans.size,
    may_change: access.may_change_occasion(user, occasion),
    speaks_for: directory.everyone(db).filter(it => access.speaks_for(user, it.id)),
  }
}

fn handover_at(db: State, occasion_id: Str, span: Span) -> Text? {
  planned = try db.plan.first_where(it => it.occasion == occasion_id and it.span == span)
  "{db.name_of(planned.giver)} → {db.name_of(planned.receiver)}"
}

fn spans_to_come(occasion: Occasion, now: WallTime) -> List<Span> {
  var spans = List<Span>()
  for date in now.date().through(days_after(now.date(), schedule.days_ahead)) {
    if schedule.span_on(occasion, date) is some(span) and not span.is_over(now) { spans.push(span) }
  }

  spans
}
