import ./old_method
import ./samples {
  Cents, DatedCharge, DaysIn, Department, Person, SmallCharge, SmallLine, charge, wages,
}

fn cost_of(lines: [SmallLine], charges: [DatedCharge], days: DaysIn) -> Costing {
  cost(
    lines.map(line => line.line()),
    charges.map(dated => dated.charge()),
    samples.year_start(days),
  )
}

// The model's answer for one person and one charge. It shares no code with the program.
data Modeled {
  department_cents: [Int; 3] = [0; 3],
  year_cents: [Int; 2] = [0; 2],  // These are for the tax years -1 and 0.
  weeks: List<Week> = [],
}

fn model(lines: [SmallLine], person: Person, dated: DatedCharge, days: DaysIn) -> Modeled {
  new_year = (days - 2).floor_div(7)  // Week 0 starts on 3 January.
  period = dated.first.period
  var modeled = Modeled {}, paid = 0, exact = 0, billed = 0, ended_below = false
  var in_force = dated.rows().first_where(row => row.0 is none).map(row => row.1)
  for week in 0..9 {
    for (starts, row) in dated.rows() {
      if starts == week { in_force = row }
    }

    rate = in_force else continue
    ceiling = if period is :week { rate.cents + 1 } else { 4 * rate.cents + 1 }
    if period is :week or (period is :year and week == new_year) {
      (paid, exact, billed, ended_below) = (0, 0, 0, false)
    }

    var pay = [0; 3]
    for line in lines {
      if line.person != person or (line.kind is :rental and not rate.includes_rentals) { continue }
      if rate.union is some(union) and line.union != union { continue }
      if 0 <= week - line.first_week <= line.more_weeks { pay[Int(line.department)] += line.cents }
    }

    whole = pay.sum()
    if whole == 0 { continue }
    if period is :never_stops {
      exact += whole * rate.percent.units
    } else if paid < ceiling {
      if paid + whole >= ceiling { modeled.weeks.push(week) }
      exact += min(whole, ceiling - paid) * rate.percent.units
    } else if ended_below {
      modeled.weeks.push(week)
    }

    paid += whole
    ended_below = paid < ceiling
    due = (exact + 500_000) / 1_000_000 - billed
    billed += due
    modeled.year_cents[if week < new_year { 0 } else { 1 }] += due
    odd_cents = due - pay.sum(cents => due * cents / whole)
    for rank, at in [0, 1, 2].sorted_by(each_at => -(due * pay[each_at] % whole)) {
      modeled.department_cents[at] += due * pay[at] / whole + if rank < odd_cents { 1 } else { 0 }
    }
  }

  modeled
}

test "the costing matches a plain model" (
  lines: List<SmallLine>,
  charges: List<DatedCharge>,
  days: DaysIn,
) {
  costing = cost_of(lines, charges, days)
  var department_cents = [0; 3]
  for person in Person.all {
    var person_cents = 0, reached = List<List<Week>>()
    for dated in charges {
      modeled = model(lines, person, dated, days)
      person_cents += modeled.department_cents.sum()
      for at in 0..3 { department_cents[at] += modeled.department_cents[at] }
      if not modeled.weeks.is_empty() { reached.push(modeled.weeks) }
    }

    expect (costing.by_person.get(person.name) else 0).units == person_cents
    own = costing.reached.filter(found => found.person == person.name)
    expect own.map(found => found.weeks) == reached
  }

  expect costing.total.units == department_cents.sum()
  for department in Department.all {
    share = costing.by_department.get(department.name) else 0
    expect share.units == department_cents[Int(department)]
  }

  for at, dated in charges {
    for year in -1..=0 {
      expect (costing.by_charge[at].get(year) else 0).units
        == Person.all.sum(person => model(lines, person, dated, days).year_cents[year + 1])
    }
  }
}

test "splitting a line by amount or by weeks changes nobody's charges" (
  others: List<SmallLine>,
  whole: SmallLine,
  charges: List<DatedCharge>,
  days: DaysIn,
  department: Department,
  cut: Cents,
) {
  before = cost_of(others + [whole], charges, days)
  cents = cut % (whole.cents + 1)
  rest = SmallLine { ..whole, department, cents: whole.cents - cents }
  expect cost_of([SmallLine { ..whole, cents }] + others + [rest], charges, days).by_person
    == before.by_person

  line = whole.line()
  for week in line.first_week..line.last_week {
    halves: List<Line> = [
      Line { ..line, first_week: week + 1, department: department.name },
      Line { ..line, last_week: week },
    ]

    after = cost(
      halves + others.map(other => other.line()),
      charges.map(dated => dated.charge()),
      samples.year_start(days),
    )
    expect after.by_person == before.by_person
  }
}

test "the order of lines doesn't decide who gets an odd cent" {
  lines = [wages("Ann", "Props", 1, 1, 1), wages("Ann", "art", 1, 1, 1)]
  costing = cost(each(lines.list(), lines.reversed()), [charge(1, :weekly(1))])
  expect costing.by_department.get("art") == 0.01 and costing.total == 0.01
}

test "nor does an invisible mark in a department's name" {
  lines = [wages("Ann", "Props", 1, 1, 1), wages("Ann", "\u{200e}Art", 1, 1, 1)]
  expect cost(lines, [charge(1, :weekly(1))]).by_department.get("\u{200e}Art") == 0.01
}

test "for someone with just one line, the old Python function agrees" (
  small: SmallLine,
  rates_given: List<SmallCharge>,
) {
  charges = rates_given.map(rate => rate.charge())
  expect old_method.ask([small.line()], charges) == [cost([small.line()], charges).total]
}

test "it agrees on a line of one week, however the rates change" (
  small: SmallLine,
  dated: List<DatedCharge>,
) {
  lines = [SmallLine { ..small, more_weeks: 0 }.line()]
  charges = dated.map(each_dated => each_dated.charge())
  expect old_method.ask(lines, charges) == [cost(lines, charges).total]
}

test "the two agree on the largest pay too" {
  line = wages("Ann", "Art", 1, 1, Money.units(Int.max_value()))
  charges = [charge(each(100, 99.9999, 0.0001), :unlimited)]
  expect old_method.ask([line], charges) == [cost([line], charges).total]
}
