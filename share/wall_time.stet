// Times as the museum's clock shows them. Everything is planned in these, so choir practice stays
// at 19:30 when the clocks change, and looks the same to a volunteer who is abroad.
import time { Date, TimeOfDay }

const minutes_a_day = 24 * 60

// Minutes since 1970 began, within the years that a Date can have.
type Minutes = Int where -719_528 * minutes_a_day <= it < 2_932_897 * minutes_a_day

pub data WallTime { minutes: Minutes }

pub WallTime is Ordered

pub const earliest = WallTime { minutes: -719_528 * minutes_a_day }
pub const latest = WallTime { minutes: 2_932_897 * minutes_a_day - 1 }

pub fn WallTime.new(date: Date, of_day: TimeOfDay) -> WallTime {
  WallTime { minutes: date.day_number() * minutes_a_day + of_day.hour * 60 + of_day.minute }
}

pub fn WallTime.start_of(date: Date) -> WallTime {
  WallTime { minutes: date.day_number() * minutes_a_day }
}

pub fn WallTime.date(self) -> Date {
  claim result.day_number() * 1440 <= @minutes < (result.day_number() + 1) * 1440

  Date.from_day_number(@minutes.floor_div(minutes_a_day))
}

pub fn WallTime.time_of_day(self) -> TimeOfDay {
  TimeOfDay.from_ms_since_midnight(@minutes.floor_mod(minutes_a_day) * 60_000)
}

pub fn WallTime.hours_until(self, later: WallTime) -> Int { (later.minutes - @minutes) / 60 }

// A stretch of time. It includes its start and not its end, so one may start as another ends.
pub data Span { starts: WallTime, ends: WallTime } where starts < ends

// Returns none unless `until` is later in the day than `from`.
pub fn Span.on(date: Date, from: TimeOfDay, until: TimeOfDay) -> Span? {
  (starts, ends) = (WallTime(date, from), WallTime(date, until))
  if starts < ends { Span { starts, ends } } else { none }
}

pub fn Span.date(self) -> Date { @starts.date() }

// The same hours on another date.
pub fn Span.moved_to(self, date: Date) -> Span? {
  Span.on(date, @starts.time_of_day(), @ends.time_of_day())
}

pub fn Span.is_within_a_day(self) -> Bool { @moved_to(@date()) == self }
pub fn Span.is_over(self, now: WallTime) -> Bool { @ends <= now }
pub fn Span.overlaps(self, other: Span) -> Bool { @starts < other.ends and other.starts < @ends }

// Stays put at the ends of the calendar, which nobody plans for.
pub fn days_after(date: Date, days: Int) -> Date { date.plus_days(days) else date }
