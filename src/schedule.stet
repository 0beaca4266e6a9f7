// Who expects to be where, worked out from the saved occasions.
import time { Date }
import ../share/wall_time { Span }
import ./planning/chain { Meeting }
import ./state { Occasion, State }

// Visits can be booked this many days ahead, so nothing has to be planned beyond that.
pub const days_ahead = 365

// The occasion's hours on this date, if its timetable has that date. It may have been called off.
pub fn span_on(occasion: Occasion, date: Date) -> Span? {
  if not occasion.repeat.falls_on(occasion.first.date(), date) { return none }
  if occasion.last_date is some(last) and date > last { return none }
  occasion.first.moved_to(date)
}

pub fn has_left(db: State, volunteer: Str) -> Bool {
  db.volunteers.get(volunteer)?.has_left == true
}

pub fn is_away(db: State, volunteer: Str, date: Date) -> Bool {
  db.absences.all().under(volunteer).values().any(it => it.first <= date <= it.last)
}

pub fn why_cannot_guide(db: State, volunteer: Str, date: Date) -> Text? {
  if has_left(db, volunteer) { return "{db.name_of(volunteer)} is no longer a volunteer." }
  if is_away(db, volunteer, date) { "{db.name_of(volunteer)} is away that day." } else { none }
}

// The volunteers who usually go.
pub fn regulars(db: State, occasion_id: Str) -> List<Text> {
  listed = db.attendance.all().under(occasion_id).keys().map(key => copy key.1)
  listed.filter(volunteer => not has_left(db, volunteer))
}

fn is_skipping(db: State, occasion_id: Str, volunteer: Str, date: Date) -> Bool {
  db.attendance.get((occasion_id, volunteer)) is some(attendance) and attendance.skipped.has(date)
}

pub fn people_at(db: State, occasion_id: Str, date: Date) -> List<Text> {
  regulars(db, occasion_id)
    .filter(it => not is_skipping(db, occasion_id, it, date) and not is_away(db, it, date))
}

// Every meeting from one date through another, in the order that they start.
pub fn meetings(db: State, first: Date, last: Date) -> List<Meeting> {
  dates = first.through(last)
  var found = List<Meeting>()
  for row in db.occasions.all() {
    (id, occasion) = (row.key(), row.value())
    if occasion.is_removed { continue }
    for date in dates {
      if span_on(occasion, date) is some(span) and not occasion.called_off.has(date) {
        found.push(Meeting { occasion: id, span, people: people_at(db, id, date) })
      }
    }
  }

  found.sorted_by(meeting => meeting.span.starts)
}
