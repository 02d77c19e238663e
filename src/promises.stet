// Promises to the accountant about what the program works out, proved for every budget.
// Each is about calls that return, since pay that's too large to add up would overflow. budget.read
// refuses such pay.
import ./budget { Line }
import ./ceilings
import ./costing
import ./lemmas
import ./money { Percent }
import ./rates { Charge, Limit, Rate }
import ./rules
import ./tax_years { YearStart }
import ./weeks { Week, week_count }

// Either part may move to another job or department.
spec fn is_part(part: Line, whole: Line) -> Bool {
  part.person == whole.person and part.kind == whole.kind and part.union == whole.union
}

spec fn divides_the_pay(whole: Line, a: Line, b: Line) -> Bool {
  a.first_week == b.first_week == whole.first_week
    and a.last_week == b.last_week == whole.last_week
    and a.weekly_pay.units + b.weekly_pay.units == whole.weekly_pay.units
}

spec fn divides_the_weeks(whole: Line, a: Line, b: Line) -> Bool {
  a.weekly_pay == b.weekly_pay == whole.weekly_pay
    and a.first_week == whole.first_week
    and b.first_week == a.last_week + 1
    and b.last_week == whole.last_week
}

// Replacing a line with its two parts, anywhere in the budget, changes nobody's charges.
pub proof fn splitting_changes_nothing(
  before: [Line],
  after: [Line],
  at: Size,
  a: Line,
  b: Line,
  charges: [Charge],
  year_start: YearStart,
  person: Text,
) {
  require at < before.size
  require is_part(a, before[at]) and is_part(b, before[at])
  require divides_the_pay(before[at], a, b) or divides_the_weeks(before[at], a, b)
  require is_permutation(after, before.without(at) + [a, b])
  claim if costing.cost(before, charges, year_start) returns first
      and costing.cost(after, charges, year_start) returns second {
    second.by_person.get(person) == first.by_person.get(person)
  }

  split = before.without(at) + [a, b]
  own_before = before.filter(line => line.person == person)
  own_split = split.filter(line => line.person == person)
  prove every charge in charges {
    rules.owed(own_before, charge, year_start) == rules.owed(own_split, charge, year_start)
  } by {
    prove every week in 0..week_count {
      rules.pay_in(own_before, charge, week) == rules.pay_in(own_split, charge, week)
    } by {
      splitting_keeps_weekly_pay(before, at, a, b, charge, person, week)
    }

    // The split changes no week's pay, and charges depend on nothing else.
    lemmas.only_weekly_pay_matters(own_before, own_split, charge, year_start, week_count)
  }

  lemmas.order_is_ignored(person, after, split, charges, year_start)

  // So the person owes the same, and is still in the budget if they were before.
  prove rules.owed_by(person, after, charges, year_start)
    == rules.owed_by(person, before, charges, year_start)
  prove after.any(line => line.person == person) == before.any(line => line.person == person)
}

proof fn splitting_keeps_weekly_pay(
  lines: [Line],
  at: Size,
  a: Line,
  b: Line,
  charge: Charge,
  person: Text,
  week: Int,
) {
  require at < lines.size
  require is_part(a, lines[at]) and is_part(b, lines[at])
  require divides_the_pay(lines[at], a, b) or divides_the_weeks(lines[at], a, b)
  claim rules.pay_in(lines.filter(line => line.person == person), charge, week) == rules.pay_in(
    (lines.without(at) + [a, b]).filter(line => line.person == person),
    charge,
    week,
  )

  rest = lines.without(at)
  prove rules.line_pay_in(lines[at], charge, week)
    == rules.line_pay_in(a, charge, week) + rules.line_pay_in(b, charge, week)
  filter_sum(lines, line => line.person == person, line => rules.line_pay_in(line, charge, week))
  filter_sum(
    rest + [a, b],
    line => line.person == person,
    line => rules.line_pay_in(line, charge, week),
  )
  sum_without(lines, at, line => if line.person == person {
    rules.line_pay_in(line, charge, week)
  } else {
    0
  })
}

// Whether no rate of the charge has a higher ceiling or percentage than these.
spec fn is_at_most(charge: Charge, limit: Limit, percent: Percent) -> Bool {
  every rate in charge.rates {
    rate.percent <= percent and rate.ceiling is some(ceiling) and ceiling <= limit
  }
}

// However many lines someone has, and however often the rate changes, they cost at most the
// percentage of one ceiling, to half a cent.
pub proof fn production_ceiling_holds(
  lines: [Line],
  charge: Charge,
  year_start: YearStart,
  limit: Limit,
  percent: Percent,
) {
  require charge.per is some(:production) and is_at_most(charge, limit, percent)
  claim if ceilings.assess(lines, charge, year_start) returns found {
    found.total.units * 1_000_000 <= limit.units * percent.units + 500_000
  }

  charge_to_date_is_capped(lines, charge, year_start, limit, percent, week_count)
  production_owes_its_charge_to_date(lines, charge, year_start, week_count)
}

proof fn charge_to_date_is_capped(
  lines: [Line],
  charge: Charge,
  year_start: YearStart,
  limit: Limit,
  percent: Percent,
  week: Int,
) {
  require is_at_most(charge, limit, percent)
  decreases week

  spec before = rules.exact_before(lines, charge, year_start, week)
  spec paid = rules.pay_before(lines, charge, year_start, week)
  claim before <= min(paid, limit.units) * percent.units
  claim before + rules.exact_in(lines, charge, year_start, week)
    <= min(
      paid
        + if rules.rate_in(charge.rates, week) is none {
          0
        } else {
          rules.pay_in(lines, charge, week)
        },
      limit.units,
    ) * percent.units

  if week > 0 {
    charge_to_date_is_capped(lines, charge, year_start, limit, percent, week - 1)
  }
}

proof fn production_owes_its_charge_to_date(
  lines: [Line],
  charge: Charge,
  year_start: YearStart,
  end: Int,
) {
  require charge.per is some(:production) | none
  decreases end
  claim rules.owed_before(lines, charge, year_start, end)
    == rules.rounded(rules.exact_before(lines, charge, year_start, end))

  if end > 0 {
    production_owes_its_charge_to_date(lines, charge, year_start, end - 1)
  }
}

// The same goes for each week that they work.
pub proof fn weekly_ceiling_holds(
  lines: [Line],
  charge: Charge,
  year_start: YearStart,
  limit: Limit,
  percent: Percent,
) {
  require charge.per is some(:week) and is_at_most(charge, limit, percent)
  claim if ceilings.assess(lines, charge, year_start) returns found {
    found.total.units * 1_000_000
      <= weeks_worked(lines, week_count) * (limit.units * percent.units + 500_000)
  }

  weekly_ceiling_holds_before(lines, charge, year_start, limit, percent, week_count)
}

spec fn weeks_worked(lines: [Line], end: Int) -> Int {
  range_list(0, end).count(week => lines.any(line => line.first_week <= week <= line.last_week))
}

proof fn weekly_ceiling_holds_before(
  lines: [Line],
  charge: Charge,
  year_start: YearStart,
  limit: Limit,
  percent: Percent,
  end: Int,
) {
  require charge.per is some(:week) and is_at_most(charge, limit, percent)
  decreases end
  claim rules.owed_before(lines, charge, year_start, end) * 1_000_000
    <= weeks_worked(lines, end) * (limit.units * percent.units + 500_000)

  if end > 0 {
    weekly_ceiling_holds_before(lines, charge, year_start, limit, percent, end - 1)
    charge_to_date_is_capped(lines, charge, year_start, limit, percent, end - 1)
  }
}

// And for each tax year.
pub proof fn yearly_ceiling_holds(
  lines: [Line],
  charge: Charge,
  year_start: YearStart,
  limit: Limit,
  percent: Percent,
  year: Int,
) {
  require charge.per is some(:year) and is_at_most(charge, limit, percent)
  claim if ceilings.assess(lines, charge, year_start) returns found {
    rules.cents_for(year, found.by_year) * 1_000_000 <= limit.units * percent.units + 500_000
  }

  yearly_ceiling_holds_before(lines, charge, year_start, limit, percent, year, week_count)
}

proof fn yearly_ceiling_holds_before(
  lines: [Line],
  charge: Charge,
  year_start: YearStart,
  limit: Limit,
  percent: Percent,
  year: Int,
  end: Int,
) {
  require charge.per is some(:year) and is_at_most(charge, limit, percent) and end >= 0
  decreases end

  spec owed = rules.owed_in_year_before(year, lines, charge, year_start, end)
  claim owed * 1_000_000 <= limit.units * percent.units + 500_000
  claim if rules.tax_year(end, year_start) < year { owed == 0 }
  claim if rules.tax_year(end, year_start) == year {
    owed == rules.rounded(rules.exact_before(lines, charge, year_start, end))
  }

  if end > 0 {
    yearly_ceiling_holds_before(lines, charge, year_start, limit, percent, year, end - 1)
    charge_to_date_is_capped(lines, charge, year_start, limit, percent, end - 1)
  }
}

spec fn all_pay_before(lines: [Line], charge: Charge, end: Int) -> Int {
  range_list(0, end).sum(week => rules.pay_in(lines, charge, week))
}

spec fn up_to_ceiling(cents: Int, rate: Rate) -> Int {
  if rate.ceiling is some(limit) { min(cents, limit.units) } else { cents }
}

// A rate that never changes or restarts is charged on all of the pay up to its ceiling, and rounded
// once.
pub proof fn one_rate_is_its_percentage(
  lines: [Line],
  charge: Charge,
  year_start: YearStart,
  rate: Rate,
) {
  require charge.rates == [rate]
    and rate.first_week is none
    and charge.per is some(:production) | none
  claim if ceilings.assess(lines, charge, year_start) returns found {
    found.total.units == rules.rounded_percent(
      up_to_ceiling(all_pay_before(lines, charge, week_count), rate),
      rate.percent,
    )
  }

  one_rate_is_its_percentage_before(lines, charge, year_start, rate, week_count)
  production_owes_its_charge_to_date(lines, charge, year_start, week_count)
}

proof fn one_rate_is_its_percentage_before(
  lines: [Line],
  charge: Charge,
  year_start: YearStart,
  rate: Rate,
  end: Int,
) {
  require charge.rates == [rate]
    and rate.first_week is none
    and charge.per is some(:production) | none
  require end >= 0
  decreases end

  spec paid = rules.pay_before(lines, charge, year_start, end)
  claim paid == all_pay_before(lines, charge, end)
  claim rules.exact_before(lines, charge, year_start, end)
    == up_to_ceiling(paid, rate) * rate.percent.units

  if end > 0 {
    one_rate_is_its_percentage_before(lines, charge, year_start, rate, end - 1)
    prove rules.rate_in(charge.rates, end - 1) == rate
  }
}

// If any week of someone's pay costs less than its full percentage, the list of ceilings reached
// has that person and charge.
pub proof fn a_ceiling_that_stops_a_charge_is_listed(
  lines: [Line],
  charges: [Charge],
  year_start: YearStart,
  person: Text,
  charge: Charge,
  week: Week,
) {
  require charges.has(charge)

  spec own = rules.lines_of(person, lines)
  claim if costing.cost(lines, charges, year_start) returns found
      and rules.rate_in(charge.rates, week) is some(rate) {
    rules.exact_in(own, charge, year_start, week)
        == rules.pay_in(own, charge, week) * rate.percent.units
      or costing.charges_listed(found.reached, person).has(charge)
  }

  whoever_is_stopped_has_reached(own, charge, year_start, week)
}

proof fn whoever_is_stopped_has_reached(
  lines: [Line],
  charge: Charge,
  year_start: YearStart,
  week: Int,
) {
  decreases week
  claim not rules.was_stopped(lines, charge, year_start, week)
    or any earlier in 0..week { rules.reaches_ceiling(lines, charge, year_start, earlier) }

  if week > 0 {
    whoever_is_stopped_has_reached(lines, charge, year_start, week - 1)
  }
}

spec fn pays_toward(department: Str, lines: [Line], charge: Charge) -> Bool {
  lines.any(line => {
    line.department == department and line.weekly_pay > 0 and rules.is_covered(line, charge)
  })
}

// A department bears none of a person's charge unless it paid them something that the charge
// covers.
pub proof fn only_employers_bear_a_charge(
  department: Text,
  lines: [Line],
  charge: Charge,
  year_start: YearStart,
) {
  claim if ceilings.assess(lines, charge, year_start) returns found {
    pays_toward(department, lines, charge) or rules.cents_for(department, found.by_department) == 0
  }

  shares_need_pay(department, lines, charge, year_start, week_count)
}

// In a whole budget, no department is credited, and one whose pay no charge covers bears nothing.
pub proof fn no_share_is_negative_or_without_pay(
  department: Text,
  lines: [Line],
  charges: [Charge],
  year_start: YearStart,
) {
  claim if costing.cost(lines, charges, year_start) returns found {
    rules.cents_for(department, found.by_department) >= 0
  }

  claim if costing.cost(lines, charges, year_start) returns found {
    charges.any(charge => pays_toward(department, lines, charge))
      or rules.cents_for(department, found.by_department) == 0
  }

  prove every person: Text {
    own = lines.filter(line => line.person == person)
    every charge in charges {
      rules.share(department, own, charge, year_start, :down) >= 0
        and (pays_toward(department, lines, charge)
          or rules.share(department, own, charge, year_start, :up) == 0)
    }
  } by {
    own = lines.filter(line => line.person == person)
    prove every charge in charges {
      rules.share(department, own, charge, year_start, :down) >= 0
        and (pays_toward(department, own, charge)
          or rules.share(department, own, charge, year_start, :up) == 0)
    } by {
      shares_need_pay(department, own, charge, year_start, week_count)
    }
  }
}

proof fn shares_need_pay(
  department: Str,
  lines: [Line],
  charge: Charge,
  year_start: YearStart,
  end: Int,
) {
  decreases end
  claim rules.share_before(department, lines, charge, year_start, end, :down) >= 0
  claim pays_toward(department, lines, charge)
    or rules.share_before(department, lines, charge, year_start, end, :up) == 0

  if end > 0 {
    shares_need_pay(department, lines, charge, year_start, end - 1)
    prove rules.owed_before(lines, charge, year_start, end)
      >= rules.owed_before(lines, charge, year_start, end - 1)
  }
}
