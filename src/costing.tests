import ./old_method
import ./samples { Cents, Department, Person, SmallCharge, SmallLine, charge, wages }

fn cost_of(lines: [SmallLine], charges: [SmallCharge]) -> Costing {
  cost(lines.map(line => line.line()), charges.map(small => small.charge()))
}

// The model's answer for one person and one charge. It shares no code with the program.
data Modeled { department_cents: [Int; 3] = [0; 3], weeks: List<Week> = [] }

fn model(lines: [SmallLine], person: Person, rate: SmallCharge) -> Modeled {
  ceiling = if rate.period is :week { rate.cents + 1 } else { 4 * rate.cents + 1 }
  var modeled = Modeled {}, room = ceiling, charged_pay = 0, billed = 0
  for week in 0..9 {
    if rate.period is :week { (room, charged_pay, billed) = (ceiling, 0, 0) }
    var pay = [0; 3]
    for line in lines {
      if line.person != person or (line.kind is :rental and not rate.includes_rentals) { continue }
      if rate.union is some(union) and line.union != union { continue }
      if 0 <= week - line.first_week <= line.more_weeks { pay[Int(line.department)] += line.cents }
    }

    whole = pay.sum()
    if whole == 0 { continue }
    if rate.period is :never_stops {
      charged_pay += whole
    } else if room > 0 {
      if whole >= room { modeled.weeks.push(week) }
      charged_pay += min(whole, room)
      room -= min(whole, room)
    }

    due = (charged_pay * rate.percent.units + 500_000) / 1_000_000 - billed
    billed += due
    odd_cents = due - pay.sum(cents => due * cents / whole)
    for rank, at in [0, 1, 2].sorted_by(each_at => -(due * pay[each_at] % whole)) {
      modeled.department_cents[at] += due * pay[at] / whole + if rank < odd_cents { 1 } else { 0 }
    }
  }

  modeled
}

test "the costing matches a plain model" (lines: List<SmallLine>, charges: List<SmallCharge>) {
  costing = cost_of(lines, charges)
  var department_cents = [0; 3]
  for person in Person.all {
    var person_cents = 0, reached = List<List<Week>>()
    for rate in charges {
      modeled = model(lines, person, rate)
      person_cents += modeled.department_cents.sum()
      for at in 0..3 { department_cents[at] += modeled.department_cents[at] }
      if not modeled.weeks.is_empty() { reached.push(modeled.weeks) }
    }

    expect (costing.by_person.get(person.name) else 0).units == person_cents
    own = costing.reached.filter(found => found.person == person.name)
    expect own.map(found => found.weeks) == reached
  }

  expect costing.total.units == department_cents.sum()
  for department in Department.all {
    share = costing.by_department.get(department.name) else 0
    expect share.units == department_cents[Int(department)]
  }
}

test "splitting a line by amount or by weeks changes nobody's charges" (
  others: List<SmallLine>,
  whole: SmallLine,
  charges: List<SmallCharge>,
  department: Department,
  cut: Cents,
) {
  before = cost_of(others + [whole], charges)
  cents = cut % (whole.cents + 1)
  rest = SmallLine { ..whole, department, cents: whole.cents - cents }
  expect cost_of([SmallLine { ..whole, cents }] + others + [rest], charges).by_person
    == before.by_person

  line = whole.line()
  for week in line.first_week..line.last_week {
    halves: List<Line> = [
      Line { ..line, first_week: week + 1, department: department.name },
      Line { ..line, last_week: week },
    ]

    after = cost(halves + others.map(other => other.line()), charges.map(small => small.charge()))
    expect after.by_person == before.by_person
  }
}

test "the order of lines doesn't decide who gets an odd cent" {
  lines = [wages("Ann", "Props", 1, 1, 1), wages("Ann", "art", 1, 1, 1)]
  costing = cost(each(lines.list(), lines.reversed()), [charge(1, :weekly(1))])
  expect costing.by_department.get("art") == 0.01 and costing.total == 0.01
}

test "nor does an invisible mark in a department's name" {
  lines = [wages("Ann", "Props", 1, 1, 1), wages("Ann", "\u{200e}Art", 1, 1, 1)]
  expect cost(lines, [charge(1, :weekly(1))]).by_department.get("\u{200e}Art") == 0.01
}

test "for someone with just one line, the old Python function agrees" (
  small: SmallLine,
  rates_given: List<SmallCharge>,
) {
  charges = rates_given.map(rate => rate.charge())
  expect old_method.ask([small.line()], charges) == [cost([small.line()], charges).total]
}

test "the two agree on the largest pay too" {
  line = wages("Ann", "Art", 1, 1, Money.units(Int.max_value()))
  charges = [charge(each(100, 99.9999, 0.0001), :unlimited)]
  expect old_method.ask([line], charges) == [cost([line], charges).total]
}
