// The occasions at which volunteers see each other, and who goes to each.
import calls { Edit, Seen }
import time { Date, TimeOfDay }
import server/backend { Tx, User }
import ../share/recurrence { Repeat }
import ../share/wall_time { Span, days_after }
import ./access
import ./schedule
import ./state { Attendance, Occasion, Place, State, Title }

pub data Details {
  title: Title,
  place: Place = "",
  date: Date,
  from: TimeOfDay,
  until: TimeOfDay,
  repeat: Repeat = :weekly,
  last_date: Date? = none,
}

pub fn details_of(occasion: Occasion) -> Details {
  Details {
    title: occasion.title,
    place: occasion.place,
    date: occasion.first.date(),
    from: occasion.first.starts.time_of_day(),
    until: occasion.first.ends.time_of_day(),
    repeat: occasion.repeat,
    last_date: occasion.last_date,
  }
}

// Makes an occasion from a form, or says what's wrong with it.
fn occasion_from(details: Details, added_by: Str, today: Date) -> Occasion {
  Details { title, place, date, from, until, repeat, last_date } = details
  first = Span.on(date, from, until)
    else fail calls.invalid("It has to end after it starts, on the same day.")
  last = if repeat is :once { some(date) } else { last_date }
  if last is some(it) and it < date { fail calls.invalid("The last date is before the first.") }
  if last is some(it) and it < today { fail calls.invalid("That date has already passed.") }
  Occasion {
    title,
    place,
    first,
    repeat,
    last_date: if repeat is :once { none } else { last },
    added_by,
  }
}

// Whoever adds an occasion usually goes to it, but the secretary may be adding it for others.
export mutation add(
  user: User,
  edit db: State,
  edit tx: Tx,
  details: Details,
  is_going: Bool,
) -> Text {
  id = tx.new_id()
  db.occasions.insert(id, occasion_from(details, user.id, db.today(tx.now)))
  if is_going { db.attendance.insert((id, user.id), Attendance {}) }
  id
}

export mutation change(
  user: User,
  edit db: State,
  edit tx: Tx,
  id: Text,
  change: Edit<Details>,
) -> Details {
  saved = access.occasion_to_change(db, user, id)
  changed = occasion_from(change.over(details_of(saved)), saved.added_by, db.today(tx.now))
  db.occasions.put(id, Occasion { ..changed, called_off: saved.called_off })
  details_of(changed)
}

export mutation remove(user: User, edit db: State, id: Text, seen: Seen<Details>) {
  saved = access.occasion_to_change(db, user, id)
  seen.check_unchanged(details_of(saved))
  db.occasions.put(id, Occasion { ..saved, is_removed: true })
}

export mutation set_called_off(
  user: User,
  edit db: State,
  edit tx: Tx,
  id: Text,
  date: Date,
  is_off: Bool,
) {
  saved = access.occasion_to_change(db, user, id)
  check_is_to_come(db, saved, date, tx.now)
  called_off = with_date(saved.called_off, date, is_off, db.today(tx.now))
  db.occasions.put(id, Occasion { ..saved, called_off })
}

export mutation set_regular(
  user: User,
  edit db: State,
  id: Text,
  volunteer: Text,
  is_regular: Bool,
) {
  access.check_speaks_for(db, user, volunteer)
  _ = access.occasion(db, id)
  if not is_regular {
    db.attendance.remove((id, volunteer))
  } else if not db.attendance.has((id, volunteer)) {
    db.attendance.insert((id, volunteer), Attendance {})
  }
}

// Says that a regular will miss one date, or will be there after all.
export mutation set_skipping(
  user: User,
  edit db: State,
  edit tx: Tx,
  id: Text,
  volunteer: Text,
  date: Date,
  is_skipping: Bool,
) {
  access.check_speaks_for(db, user, volunteer)
  check_is_to_come(db, access.occasion(db, id), date, tx.now)
  saved =
    db.attendance.get((id, volunteer)) else fail calls.invalid("Only a regular can skip a date.")
  skipped = with_date(saved.skipped, date, is_skipping, db.today(tx.now))
  db.attendance.put((id, volunteer), Attendance { skipped })
}

fn check_is_to_come(db: State, occasion: Occasion, date: Date, now: Moment) {
  span =
    schedule.span_on(occasion, date) else fail calls.invalid("{occasion.title} isn't on that day.")
  if span.is_over(db.wall_time(now)) { fail calls.invalid("That's already over.") }
  if date > days_after(db.today(now), schedule.days_ahead) {
    fail calls.invalid("That's more than a year away.")
  }
}

// Adds or removes a date. Past dates are dropped too, so that the list stays short.
fn with_date(dates: [Date], date: Date, is_wanted: Bool, today: Date) -> List<Date> {
  var kept = dates.filter(other => other != date and other >= today)
  if is_wanted { kept.push(date) }
  kept
}
