// The dates on which an occasion comes round.
import time { Date }

pub table Repeat | label: Str {
  weekly         | "Every week"
  fortnightly    | "Every other week"
  monthly        | "Once a month, on the same weekday"
  once           | "Just once"
}

// Whether something that first happens on `first` also happens on `date`.
pub fn Repeat.falls_on(self, first: Date, date: Date) -> Bool {
  days = time.days_between(first, date)
  if days < 0 { return false }
  match self {
    :once => days == 0
    :weekly => days % 7 == 0
    :fortnightly => days % 14 == 0
    :monthly => days % 7 == 0 and is_in_week(date, week_of_month(first))
  }
}

// This is 1 for the first Saturday, say, and 5 for a fifth, which is taken to mean the last.
pub fn week_of_month(date: Date) -> Int { (date.day - 1) / 7 + 1 }

fn is_in_week(date: Date, week: Int) -> Bool {
  if week == 5 {
    return date.day + 7 > time.days_in_month(date.year, date.month)
  }

  week_of_month(date) == week
}
