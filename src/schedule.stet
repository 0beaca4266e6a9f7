// Who expects to be where, worked out from the saved rows. It's proved against diary.stet.
import time { Date }
import ../share/wall_time { Span }
import ./diary { Diary }
import ./planning/chain { Handover, Meeting }
import ./planning/time_away { TimeAway }
import ./state { Occasion, State }

// Visits can be booked this many days ahead, so nothing has to be planned beyond that.
pub const days_ahead = 365

// The occasion's hours on this date, if its timetable has that date. It may have been called off.
pub fn span_on(occasion: Occasion, date: Date) -> Span? {
  claim every span: Span {
    (result == span) == (span.date() == date and diary.is_on_timetable(occasion, span))
  }

  if not occasion.repeat.falls_on(occasion.first.date(), date) { return none }
  if occasion.last_date is some(last) and date > last { return none }
  occasion.first.moved_to(date)
}

pub fn has_left(db: State, volunteer: Str) -> Bool {
  db.volunteers.get(volunteer)?.has_left == true
}

pub fn is_away(db: State, volunteer: Str, date: Date) -> Bool {
  claim result == diary.of(db).is_away(volunteer, date)

  theirs = db.absences.all().under(volunteer).to_list()
  prove every (key, _) in theirs { key.0 == volunteer }
  prove every (key, away) in theirs { db.absences.row((volunteer, key.1)) == away }
  prove every id: Text {
    if db.absences.row((volunteer, id)) is some(away) {
      any row in theirs { row.0.1 == id and row.1 == away }
    }
  }

  theirs.any(((_, away)) => away.first <= date <= away.last)
}

// Everyone's days away, from one date through another.
pub fn time_away(db: State, first: Date, last: Date) -> TimeAway {
  TimeAway(db.absences.all().to_list().flat_map(((ids, away)) => {
    max(first, away.first).through(min(last, away.last)).map(date => (copy ids.0, date))
  }))
}

pub fn is_available(db: State, volunteer: Str, date: Date) -> Bool {
  not has_left(db, volunteer) and not is_away(db, volunteer, date)
}

pub fn why_cannot_guide(db: State, volunteer: Str, date: Date) -> Text? {
  claim (result is none) == diary.of(db).is_available(volunteer, date)

  if has_left(db, volunteer) { return "{db.name_of(volunteer)} is no longer a volunteer." }
  if is_away(db, volunteer, date) { "{db.name_of(volunteer)} is away that day." } else { none }
}

// The volunteers who usually go.
pub fn regulars(db: State, occasion_id: Str) -> List<Text> {
  claim every volunteer: Text {
    result.has(volunteer)
      == (db.attendance.row((occasion_id, volunteer)) is not none and not has_left(db, volunteer))
  }

  keys = db.attendance.all().under(occasion_id).keys()
  prove every key in keys { key.0 == occasion_id }
  prove every key in keys { db.attendance.row((occasion_id, key.1)) is not none }
  prove every volunteer: Text {
    if db.attendance.row((occasion_id, volunteer)) is not none {
      any key in keys { key.1 == volunteer }
    }
  }

  listed = keys.map(key => copy key.1)
  listed.filter(volunteer => not has_left(db, volunteer))
}

fn is_skipping(db: State, occasion_id: Str, volunteer: Str, date: Date) -> Bool {
  db.attendance.get((occasion_id, volunteer)) is some(attendance) and attendance.skipped.has(date)
}

pub fn people_at(db: State, occasion_id: Str, date: Date) -> List<Text> {
  claim every volunteer: Text {
    result.has(volunteer) == diary.of(db).goes_to(volunteer, occasion_id, date)
  }

  regulars(db, occasion_id)
    .filter(it => not is_skipping(db, occasion_id, it, date) and not is_away(db, it, date))
}

// Every meeting from one date through another, in the order that they start.
pub fn meetings(db: State, first: Date, last: Date) -> List<Meeting> {
  claim every meeting in result { is_real(diary.of(db), meeting) }
  claim every id: Text {
    every span: Span {
      if diary.of(db).is_held(id, span) and first <= span.date() <= last { lists(result, id, span) }
    }
  }

  dates = first.through(last)
  var found = List<Meeting>()
  occasions = db.occasions.all().to_list()
  for done, (id, occasion) in occasions {
    invariant every meeting in found { is_real(diary.of(db), meeting) }
    invariant every i in 0..done {
      every span: Span {
        if diary.of(db).is_held(occasions[i].0, span) and dates.has(span.date()) {
          lists(found, occasions[i].0, span)
        }
      }
    }

    found.append(meetings_of(db, id, occasion, dates))
  }

  found.sorted_by(meeting => meeting.span.starts)
}

fn meetings_of(db: State, id: Str, occasion: Occasion, dates: [Date]) -> List<Meeting> {
  proved require db.occasions.row(id) == occasion
  claim every meeting in result { is_real(diary.of(db), meeting) }
  claim every span: Span {
    if diary.of(db).is_held(id, span) and dates.has(span.date()) { lists(result, id, span) }
  }

  var found = List<Meeting>()
  if occasion.is_removed { return found }
  for done, date in dates {
    invariant every span: Span {
      if diary.of(db).is_held(id, span) and dates[..done].has(span.date()) {
        lists(found, id, span)
      }
    }

    if span_on(occasion, date) is some(span) and not occasion.called_off.has(date) {
      found.push(Meeting { occasion: id, span, people: people_at(db, id, date) })
    }
  }

  found
}

// The meetings of those of these handovers that are special trips, and can go ahead.
pub fn trip_meetings(db: State, handovers: [Handover]) -> List<Meeting> {
  claim every it: Handover {
    it.is_possible(result)
      == (handovers.has(it) and it.giver != it.receiver and diary.of(db).is_by_trip(it))
  }

  handovers.filter(it => is_trip_on(db, it)).map(it => Meeting {
    occasion: it.occasion,
    span: it.span,
    people: [it.giver, it.receiver],
    giver: it.giver,
  })
}

fn is_trip_on(db: State, handover: Handover) -> Bool {
  claim result == diary.of(db).is_by_trip(handover)

  trip = db.trips.get(handover.occasion) else return false
  trip.handover(handover.occasion) == handover
    and not trip.is_called_off
    and is_available(db, trip.giver, trip.span.date())
    and is_available(db, trip.receiver, trip.span.date())
}

// The meeting is on, and lists just those who will be there.
pub spec fn is_real(facts: Diary, meeting: Meeting) -> Bool {
  facts.is_held(meeting.occasion, meeting.span)
    and meeting.giver is none
    and (every volunteer: Text {
      meeting.people.has(volunteer)
        == facts.goes_to(volunteer, meeting.occasion, meeting.span.date())
    })
}

pub spec fn lists(found: [Meeting], occasion_id: Str, span: Span) -> Bool {
  any meeting in found { meeting.occasion == occasion_id and meeting.span == span }
}
