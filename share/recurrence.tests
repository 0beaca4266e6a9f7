import ./wall_time { day }

fn dates(repeat: Repeat, first: Str, last: Str) -> List<Date> {
  day("01-01").through(day(last)).filter(date => repeat.falls_on(day(first), date))
}

expect dates(:once, "03-02", "12-31") == [day("03-02")]
expect dates(:weekly, "03-16", "04-06") == ["03-16", "03-23", "03-30", "04-06"].map(it => day(it))
expect dates(:fortnightly, "03-16", "04-20") == ["03-16", "03-30", "04-13"].map(it => day(it))

test "a monthly occasion keeps to its week of the month" {
  expect dates(:monthly, "03-07", "05-31") == ["03-07", "04-04", "05-02"].map(it => day(it))
  expect dates(:monthly, "03-08", "05-31") == ["03-08", "04-12", "05-10"].map(it => day(it))
  expect dates(:monthly, "04-24", "05-31") == ["04-24", "05-22"].map(it => day(it))
}

test "one that starts on a fifth weekday is on the last of each month" {
  expect dates(:monthly, "03-31", "06-30")
    == ["03-31", "04-28", "05-26", "06-30"].map(it => day(it))
}

// Lists the dates up to `last` as someone with a wall calendar would, without using `falls_on`.
pub fn counted_out(repeat: Repeat, first: Date, last: Date) -> List<Date> {
  weeks = first.through(last).chunks(7).list().map(week => week[0])
  match repeat {
    :once => weeks.filter(date => date == first)
    :weekly => weeks
    :fortnightly => weeks.chunks(2).list().map(pair => pair[0])
    :monthly => {
      place = same_weekdays_of_month(first).find(first) else never
      weeks.filter(date => {
        others = same_weekdays_of_month(date)
        date == others[min(place, others.size - 1)]
      })
    }
  }
}

fn same_weekdays_of_month(date: Date) -> List<Date> {
  date.with_day(1).through(date.with_day(31)).filter(other => other.weekday() == date.weekday())
}

test "from any day of a leap year, an occasion comes round on the dates that are counted out" {
  for first in Date.of(2028, 1, 1)?.through(Date.of(2028, 12, 31) else never) else never {
    (from, last) = (wall_time.days_after(first, -40), wall_time.days_after(first, 400))
    for repeat in Repeat.all {
      expect from.through(last).filter(date => repeat.falls_on(first, date))
        == counted_out(repeat, first, last)
    }
  }
}
