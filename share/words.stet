// Dates and times in words. The page, the server's refusals and its mail all use these, so that a
// day is always written in the same way.
import time { Date, TimeOfDay }
import ./recurrence { Repeat }
import ./wall_time { Span, WallTime }

const weekdays: [Str; 7] = [
  "Monday", "Tuesday", "Wednesday", "Thursday", "Friday", "Saturday", "Sunday",
]

const weeks: [Str; 5] = ["first", "second", "third", "fourth", "last"]

pub fn weekday(date: Date) -> Str { weekdays[date.weekday() - 1] }
pub fn month(date: Date) -> Str { time.month_names[date.month - 1] }

pub fn day(date: Date) -> Text {
  "{weekday(date).first_bytes(3)} {date.day} {month(date).first_bytes(3)}"
}

pub fn full_day(date: Date) -> Text { "{weekday(date)} {date.day} {month(date)} {date.year}" }

pub fn clock(of_day: TimeOfDay) -> Text { "{of_day.hour.zero_pad(2)}:{of_day.minute.zero_pad(2)}" }

pub fn hours(span: Span) -> Text {
  "{clock(span.starts.time_of_day())}–{clock(span.ends.time_of_day())}"
}

pub fn day_and_time(at: WallTime) -> Text { "{day(at.date())}, {clock(at.time_of_day())}" }

pub fn day_and_hours(span: Span) -> Text { "{day(span.date())}, {hours(span)}" }

pub fn how_soon(date: Date, today: Date) -> Text {
  days = time.days_between(today, date)
  match days {
    -1 => "yesterday"
    0 => "today"
    1 => "tomorrow"
    else => if days < 0 { "{-days} days ago" } else { "in {days} days" }
  }
}

pub fn how_often(repeat: Repeat, first: Date) -> Text {
  match repeat {
    :once => full_day(first)
    :weekly => "Every {weekday(first)}"
    :fortnightly => "Every other {weekday(first)}"
    :monthly => "The {weeks[recurrence.week_of_month(first) - 1]} {weekday(first)} of the month"
  }
}
