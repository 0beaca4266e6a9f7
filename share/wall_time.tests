// These read times as the tests write them, all in 2027: "03-02", "19:30" and "03-02 19:30".
pub fn day(text: Str) -> Date { Date.parse("2027-{text}") else panic("not a date") }
pub fn clock(text: Str) -> TimeOfDay { TimeOfDay.parse(text) else panic("not a time") }
pub fn at(text: Str) -> WallTime { WallTime(day(text[..5]), clock(text[6..])) }

// Reads "03-02 19:30-21:00".
pub fn span(text: Str) -> Span {
  Span.on(day(text[..5]), clock(text[6..11]), clock(text[12..])) else panic("not a span")
}

test "a wall time keeps its date, hour and minute" (date: Date, of_day: TimeOfDay) {
  wall = WallTime(date, of_day)
  expect wall.date() == date
  expect wall.time_of_day() == TimeOfDay { ..of_day, second: 0, ms: 0 }
}

test "a span has to last at least a minute" {
  expect Span.on(day("03-02"), clock("10:00"), clock(each("09:00", "10:00", "10:00:30"))) is none
  expect Span.on(day("03-02"), clock("10:00"), clock("10:01")) is not none
}

test "spans that only touch don't overlap" {
  morning = span("03-02 10:00-11:00")
  expect not morning.overlaps(span(each("03-02 11:00-12:00", "03-02 09:00-10:00")))
  expect morning.overlaps(span(each("03-02 10:59-12:00", "03-02 09:00-13:00")))
}
