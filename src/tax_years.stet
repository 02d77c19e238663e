// Tax years, which are made of whole weeks.
import time { Date }
import ./rules
import ./weeks { Week }

// The day on which each tax year starts. It's 1 January unless another is given.
pub data YearStart { month: time.Month = 1, day: time.Day = 1 }

YearStart is Shown {
  fn text(self) -> Text { "{@month.zero_pad(2)}-{@day.zero_pad(2)}" }
}

pub YearStart is FromText {
  misfit = "must be a day that every year has, such as 04-06"

  fn read(text: Str) -> YearStart? {
    date = try Date.read("2001-{text}")  // That year has no 29 February.
    YearStart { month: date.month, day: date.day }
  }
}

// A tax year's first week is the one that holds its first day, so a week goes by its Sunday.
pub fn year_of(week: Week, start: YearStart) -> Int {
  claim result == rules.tax_year(week, start)

  (year, month, day): (Int, Int, Int) = match weeks.monday_of(week).plus_days(6) {
    some(sunday) => (sunday.year, sunday.month, sunday.day)
    none => (10_000, 1, 2)  // The last week ends after the last Date.
  }

  if month < start.month or (month == start.month and day < start.day) { year - 1 } else { year }
}

// A tax year starts in the week that holds its first day, and is named by that day's year.
pub proof fn year_starts_in_the_week_of(first_day: Date, week: Week) {
  spec start = YearStart { month: first_day.month, day: first_day.day }
  claim if weeks.week_of(first_day) is some(first_week) {
    (year_of(week, start) >= first_day.year) == (week >= first_week)
  }
}
