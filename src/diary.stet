// Who will be where, as NOTES.md words it. These are only for claims, which hold schedule.stet to
// them. So they mustn't call it or recurrence.stet, or one slip would change both.
import time { Date }
import server/store
import ../share/recurrence { Repeat }
import ../share/wall_time { Span }
import ./planning/chain { Handover }
import ./state { Absence, Attendance, Occasion, State, Trip, Volunteer }

// The rows that decide it. A change to the visits, the plan or the key leaves these alone.
pub spec data Diary {
  volunteers: store.Table<Text, Volunteer>,
  occasions: store.Table<Text, Occasion>,
  attendance: store.Table<(Text, Text), Attendance>,
  absences: store.Table<(Text, Text), Absence>,
  trips: store.Table<Text, Trip>,
}

pub spec fn of(db: State) -> Diary {
  Diary {
    volunteers: db.volunteers,
    occasions: db.occasions,
    attendance: db.attendance,
    absences: db.absences,
    trips: db.trips,
  }
}

pub spec fn Diary.brings_together(self, handover: Handover) -> Bool {
  handover.giver != handover.receiver and (@is_at_occasion(handover) or @is_by_trip(handover))
}

// It's a special trip just as that was arranged, which isn't called off, and both people can go.
pub spec fn Diary.is_by_trip(self, handover: Handover) -> Bool {
  @trips.row(handover.occasion) is some(trip)
    and trip.giver == handover.giver
    and trip.receiver == handover.receiver
    and trip.span == handover.span
    and not trip.is_called_off
    and @is_available(handover.giver, handover.span.date())
    and @is_available(handover.receiver, handover.span.date())
}

// The two people of this handover will both be at its occasion, which is on at those hours.
pub spec fn Diary.is_at_occasion(self, handover: Handover) -> Bool {
  @is_held(handover.occasion, handover.span)
    and @goes_to(handover.giver, handover.occasion, handover.span.date())
    and @goes_to(handover.receiver, handover.occasion, handover.span.date())
}

pub spec fn Diary.is_held(self, occasion_id: Str, span: Span) -> Bool {
  @occasions.row(occasion_id) is some(occasion)
    and not occasion.is_removed
    and not occasion.called_off.has(span.date())
    and is_on_timetable(occasion, span)
}

pub spec fn Diary.goes_to(self, volunteer: Str, occasion_id: Str, date: Date) -> Bool {
  @attendance.row((occasion_id, volunteer)) is some(attendance)
    and not attendance.skipped.has(date)
    and @is_available(volunteer, date)
}

pub spec fn Diary.is_available(self, volunteer: Str, date: Date) -> Bool {
  @volunteers.row(volunteer)?.has_left != true and not @is_away(volunteer, date)
}

// Time away includes its first day and its last.
pub spec fn Diary.is_away(self, volunteer: Str, date: Date) -> Bool {
  any id: Text {
    @absences.row((volunteer, id)) is some(away) and away.first <= date <= away.last
  }
}

// It's on one of the occasion's dates, at the same hours as the first.
pub spec fn is_on_timetable(occasion: Occasion, span: Span) -> Bool {
  (first, midnight) = (occasion.first, span.date().day_number() * 1440)
  comes_round(occasion.repeat, first.date(), span.date())
    and (if occasion.last_date is some(last) { span.date() <= last })
    and span.starts.minutes == midnight + first.starts.minutes.floor_mod(1440)
    and span.ends.minutes == midnight + first.ends.minutes.floor_mod(1440)
}

pub spec fn comes_round(repeat: Repeat, first: Date, date: Date) -> Bool {
  is_same_weekday = first <= date and date.weekday() == first.weekday()
  match repeat {
    :once => date == first
    :weekly => is_same_weekday
    :fortnightly => is_same_weekday and (date.day_number() - first.day_number()) % 2 == 0
    :monthly => is_same_weekday and is_in_same_week(first, date)
  }
}

// One that starts on a fifth Saturday, say, is on the last of each month.
spec fn is_in_same_week(first: Date, date: Date) -> Bool {
  match first.day {
    1..=7 => date.day <= 7
    8..=14 => 8 <= date.day <= 14
    15..=21 => 15 <= date.day <= 21
    22..=28 => 22 <= date.day <= 28
    else => time.days_in_month(date.year, date.month) - date.day < 7
  }
}
