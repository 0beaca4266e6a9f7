import ./wall_time

expect day_and_hours(wall_time.span("03-07 09:05-21:00")) == "Sun 7 Mar, 09:05–21:00"
expect full_day(wall_time.day("12-06")) == "Monday 6 December 2027"
expect how_often(:monthly, wall_time.day("03-13")) == "The second Saturday of the month"
expect how_often(:monthly, wall_time.day("03-31")) == "The last Wednesday of the month"

test "a day is counted from today" {
  dates = ["02-27", "03-01", "03-02", "03-03", "03-09"].map(it => wall_time.day(it))
  expect dates.map(date => how_soon(date, wall_time.day("03-02")))
    == ["3 days ago", "yesterday", "today", "tomorrow", "in 7 days"]
}
