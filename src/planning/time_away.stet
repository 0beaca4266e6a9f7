// The days on which volunteers are away, when a key that's with them is of no use to anyone.
import time { Date }
import /share/wall_time { WallTime }

// Each volunteer's days are in order, and each is listed once. Every search gets a copy of this.
pub type TimeAway { days: Frozen<Map<Text, List<Date>>> }

// Takes a volunteer and a date for each day away, in any order. A day may be given twice.
pub fn TimeAway.new(listed: [(Text, Date)]) -> TimeAway {
  var days = Map<Text, List<Date>>()
  for (volunteer, date) in Set.of(listed) { days.get_or_insert(volunteer, []).push(date) }
  for _, edit theirs in days { theirs.sort() }
  TimeAway { days: Frozen.of(days) }
}

// This leaves out the last day, so that stretches which follow one another add up.
pub fn TimeAway.days_between(self, volunteer: Str, from: WallTime, until: WallTime) -> Int {
  theirs = @days.value.get(volunteer) else return 0
  (first, last) = (from.date(), until.date())
  theirs.partition_point(it => it < last) - theirs.partition_point(it => it < first)
}
