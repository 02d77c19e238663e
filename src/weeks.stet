// Payroll weeks, which run from Monday to Sunday.
import time { Date }

// The day number of 0000-01-03, which is the first Monday that a Date can hold.
const first_monday = -719_526

// Week 0 starts on that Monday, and the last one starts on 9999-12-27.
pub const week_count = 521_775
pub type Week = Int where 0 <= it < week_count

pub fn week_of(date: Date) -> Week? { Week.of((date.day_number() - first_monday).floor_div(7)) }

pub fn monday_of(week: Week) -> Date { Date.from_day_number(first_monday + 7 * week) }

// The Monday that's shown for a date's week is the one on or before that date.
pub proof fn week_holds_its_date(date: Date) {
  claim if week_of(date) is some(week) {
    monday_of(week).weekday() == 1 and 0 <= date.day_number() - monday_of(week).day_number() < 7
  }
}

test "a date's week starts on the Monday on or before it" (date: Date) {
  if week_of(date) is some(week) {
    expect monday_of(week).weekday() == 1
    expect 0 <= time.days_between(monday_of(week), date) < 7
  } else {
    expect date < Date { year: 0, month: 1, day: 3 }
  }
}

expect "{monday_of(0)}" == "0000-01-03"
expect week_of(Date { year: 9999, month: 12, day: 31 }) == week_count - 1
