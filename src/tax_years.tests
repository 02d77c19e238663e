test "any day but 29 February is read, if it's written as MM-DD" {
  for date in Date { year: 2028, month: 1, day: 1 }.through(Date {
    year: 2028,
    month: 12,
    day: 31,
  }) {
    typed = "{date}"[5..]
    expected: YearStart? = if typed == "02-29" {
      none
    } else {
      YearStart { month: date.month, day: date.day }
    }

    expect YearStart.read(typed) == expected
  }

  bad = each("", "4-6", "04-6", "04-31", "13-01", "00-10", "04/06", "2027-04-06", "04-06 ", "+4-06")
  expect YearStart.read(bad) is none
}

test "each tax year starts in the week that holds its first day" {
  start = YearStart.read(each("01-01", "01-07", "02-28", "03-01", "04-06", "12-26", "12-31"))
    else panic("that's a day")
  for year in 1..=9999 {
    first_day = Date.of(year, start.month, start.day) else panic("every year has it")
    week = weeks.week_of(first_day) else panic("it's in the calendar")
    expect (year_of(week - 1, start), year_of(week, start)) == (year - 1, year)
  }
}

test "the calendar's first and last weeks have tax years too" {
  last = weeks.week_count - 1
  expect (year_of(0, YearStart {}), year_of(0, YearStart { month: 4, day: 6 })) == (0, -1)
  expect (year_of(last, YearStart { day: 2 }), year_of(last, YearStart { day: 3 }))
    == (10_000, 9999)
}
