import ./wall_time { day }

fn dates(repeat: Repeat, first: Str, last: Str) -> List<Date> {
  day("01-01").through(day(last)).filter(date => repeat.falls_on(day(first), date))
}

expect dates(:once, "03-02", "12-31") == [day("03-02")]
expect dates(:weekly, "03-16", "04-06") == ["03-16", "03-23", "03-30", "04-06"].map(it => day(it))
expect dates(:fortnightly, "03-16", "04-20") == ["03-16", "03-30", "04-13"].map(it => day(it))

test "a monthly occasion keeps to its week of the month" {
  expect dates(:monthly, "03-07", "05-31") == ["03-07", "04-04", "05-02"].map(it => day(it))
  expect dates(:monthly, "03-08", "05-31") == ["03-08", "04-12", "05-10"].map(it => day(it))
  expect dates(:monthly, "04-24", "05-31") == ["04-24", "05-22"].map(it => day(it))
}

test "one that starts on a fifth weekday is on the last of each month" {
  expect dates(:monthly, "03-31", "06-30")
    == ["03-31", "04-28", "05-26", "06-30"].map(it => day(it))
}
