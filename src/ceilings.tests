import ./samples { changing, charge, rate, wages }

fn Assessment.share(self, department: Str) -> Money { @by_department.get(department) else 0 }

test "a production's ceiling follows a person from job to job, in order of weeks" {
  lines = [
    wages("Ann", "Editing", 20, 21, 2000),
    wages("Ann", "Camera", 5, 8, 2000),
    wages("Ann", "Art", 1, 2, 2000),
  ]

  found = assess(lines, charge(6, :production(7000)))
  expect found.total == 420 and found.weeks_reached == [6]
  expect (found.share("Art"), found.share("Camera"), found.share("Editing")) == (240, 180, 0)
}

test "departments that pay in the same week share one weekly ceiling" {
  lines = [wages("Ann", "Art", 1, 3, 1000), wages("Ann", "Props", 2, 2, 2000)]
  found = assess(lines, charge(10, :weekly(1500)))
  expect found.total == 350 and found.weeks_reached == [2]
  expect (found.share("Art"), found.share("Props")) == (250, 100)
}

test "a ceiling is reached when pay equals it" {
  lines = [wages("Ann", "Art", 1, 3, 1000)]
  expect assess(lines, charge(1, :production(2000))).weeks_reached == [2]
  expect assess(lines, charge(1, :production(2000.01))).weeks_reached == [3]
  expect assess(lines, charge(1, :production(3000.01))).weeks_reached == []
  expect assess(lines, charge(1, :weekly(1000))).weeks_reached == [1, 2, 3]
  expect assess(lines, charge(1, :weekly(1000.01))).weeks_reached == []
}

test "an excluded rental isn't charged, and uses up none of the ceiling" {
  lines = [
    Line { ..wages("Ann", "Camera", 1, 1, 900), kind: :rental },
    wages("Ann", "Art", 2, 2, 500),
  ]
  excluding = assess(lines, charge(10, :production(1000)))
  expect (excluding.share("Camera"), excluding.share("Art")) == (0, 50)
  expect excluding.weeks_reached == []

  including = assess(lines, Charge { ..charge(10, :production(1000)), includes_rentals: true })
  expect (including.share("Camera"), including.share("Art")) == (90, 10)
}

test "half cents don't build up over a production" {
  lines = [wages("Ann", "Art", 1, 10, 0.10)]
  expect assess(lines, charge(5, :unlimited)).total == 0.05
  expect assess(lines, charge(5, :production(0.60))).total == 0.03
  expect assess(lines, charge(5, :weekly(1))).total == 0.10
}

test "no lines, no pay and no rate each come to nothing" {
  expect assess([], charge(5, :unlimited)).total == 0
  expect assess([wages("Ann", "Art", 1, 2, 0)], charge(5, :weekly(1))).total == 0
  expect assess([wages("Ann", "Art", 1, 2, 9)], charge(0, :weekly(1))).total == 0
}

test "a ceiling lasts from the calendar's first week to its last" {
  last = weeks.week_count - 1
  lines = [wages("Ann", "Art", last, last, 60), wages("Ann", "Art", 0, 0, 60)]
  found = assess(lines, charge(10, :production(100)))
  expect found.total == 10 and found.weeks_reached == [last]
}

test "a union's charge and its ceiling count only that union's lines" {
  lines = [
    wages("Ann", "Art", 1, 1, 900),
    Line { ..wages("Ann", "Props", 1, 1, 900), union: "painters" },
    Line { ..wages("Ann", "Camera", 2, 3, 600), union: "camera guild" },
  ]

  found = assess(lines, Charge { ..charge(10, :production(1000)), union: "camera guild" })
  expect found.total == 100 and found.share("Camera") == 100 and found.weeks_reached == [3]
  expect assess(lines, charge(10, :unlimited)).total == 300
}

test "a raised ceiling doesn't restart, and counts the pay that was above the earlier one" {
  lines = [wages("Ann", "Art", 1, 4, 2000), wages("Ann", "Camera", 5, 8, 2000)]
  found = assess(lines, changing(:production, [rate(5, 12, 11000), rate(none, 10, 5000)]))
  expect (found.share("Art"), found.share("Camera")) == (500, 360)
  expect found.weeks_reached == [3, 6]
}

test "a lowered ceiling that was already passed refunds nothing, and is reached once" {
  lowered = changing(:production, [rate(none, 10, 9000), rate(4, 10, each(2000, 3000))])
  found = assess([wages("Ann", "Art", 1, 6, 1000)], lowered)
  expect found.total == 300 and found.weeks_reached == [4]
}

test "someone who's stopped is listed again only if they've since ended a paid week below a ceiling" {
  rates_given = [rate(none, 10, 2000), rate(4, 10, 9000), rate(5, 10, 1000)]
  up_and_down = changing(:production, rates_given)
  expect assess([wages("Ann", "Art", 1, 6, 1000)], up_and_down).weeks_reached == [2, 5]

  away = [wages("Ann", "Art", 1, 3, 1000), wages("Ann", "Art", 5, 6, 1000)]
  expect assess(away, up_and_down).weeks_reached == [2]
  expect assess(away + [wages("Ann", "Art", 4, 4, 0)], up_and_down).weeks_reached == [2]
}

test "pay before a charge's earliest rate isn't charged, and uses up none of the ceiling" {
  lines = [wages("Ann", "Art", 1, 2, 1000), wages("Ann", "Props", 3, 6, 1000)]
  found = assess(lines, changing(:production, [rate(3, 5, 3000)]))
  expect (found.share("Art"), found.share("Props")) == (0, 150) and found.weeks_reached == [5]
}

test "the charge to date is rounded across all of a charge's rates" {
  lines = [wages("Ann", "Art", 1, 2, 0.10)]
  expect assess(lines, changing(none, [rate(none, 5), rate(2, 15)])).total == 0.02
  expect assess(lines, changing(:week, [rate(none, 5, 1), rate(2, 15, 1)])).total == 0.03
}

// Week 51 starts on 0000-12-25, and week 52 on 0001-01-01.
test "a yearly ceiling restarts in the week that holds the year's first day" {
  lines = [wages("Ann", "Art", 50, 55, 1000)]
  yearly = charge(10, :yearly(2000))
  expect assess(lines, yearly).total == 400
  expect assess(lines, yearly, YearStart { day: each(1, 7) }).weeks_reached == [51, 53]
  expect assess(lines, yearly, YearStart { day: 8 }).weeks_reached == [51, 54]
  expect assess(lines, yearly, YearStart { month: 4, day: 6 }).total == 200
  expect assess(lines, charge(10, :production(2000))).total == 200
}

test "it restarts while someone is away too, and so does the rounding" {
  lines = [0, 51, 200].map(week => wages("Ann", "Art", week, week, 0.10))
  found = assess(lines, charge(5, :yearly(0.20)))
  expect found.total == 0.02 and found.weeks_reached == [51]
  expect assess(lines[1..], charge(5, :yearly(0.20))).total == 0.02
}
