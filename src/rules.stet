// What a person owes, in cents, as the claims define it. None of this is built into the program,
// and it calls none of the program's code, so that one slip can't change both.
import time
import ./budget { Line }
import ./money { Money, Percent }
import ./rates { Charge, Rate }
import ./tax_years { YearStart }
import ./weeks { Week, week_count }

pub spec fn cents_in<K: Key>(amounts: Map<K, Money>) -> Int {
  amounts.values().sum(amount => amount.units)
}

pub spec fn cents_for<K: Key>(key: K, amounts: Map<K, Money>) -> Int {
  if amounts.get(key) is some(amount) { amount.units } else { 0 }
}

pub spec fn are_departments_in(amounts: Map<Text, Money>, lines: [Line]) -> Bool {
  every department, _ in amounts { lines.any(line => line.department == department) }
}

pub spec fn is_covered(line: Line, charge: Charge) -> Bool {
  (line.kind is :wages or charge.includes_rentals)
    and (charge.union is none or charge.union == line.union)
}

// An undated rate starts before every week.
pub spec fn start_of(rate: Rate) -> Int { rate.first_week else -1 }

// The rate that's in force in a week is the latest to have started.
pub spec fn rate_in(rates: [Rate], week: Int) -> Rate? {
  claim (result is none) == every rate in rates { start_of(rate) > week }
  claim if result is some(found) {
    rates.has(found)
      and start_of(found) <= week
      and every rate in rates { start_of(rate) <= start_of(found) or start_of(rate) > week }
  }

  last = try rates.last()
  others = rate_in(rates[..rates.size - 1], week)
  is_latest = if others is some(other) { start_of(other) < start_of(last) } else { true }
  if start_of(last) <= week and is_latest { last } else { others }
}

pub spec fn line_pay_in(line: Line, charge: Charge, week: Int) -> Int {
  if is_covered(line, charge) and line.first_week <= week <= line.last_week {
    line.weekly_pay.units
  } else {
    0
  }
}

pub spec fn pay_in(lines: [Line], charge: Charge, week: Int) -> Int {
  claim result >= 0

  lines.sum(line => line_pay_in(line, charge, week))
}

// The last year whose first day is on or before the week's Sunday. Week 0 ends on 0000-01-09, which
// is day -719,520, and the calendar's last week ends on 10000-01-02.
pub spec fn tax_year(week: Int, start: YearStart) -> Int {
  opaque
  if week >= week_count - 1 {
    return if start.month == 1 and start.day <= 2 { 10_000 } else { 9999 }
  }

  sunday = time.date_of_epoch_day(7 * max(week, 0) - 719_520)
  if 32 * start.month + start.day <= 32 * sunday.month + sunday.day {
    sunday.year
  } else {
    sunday.year - 1
  }
}

// Weeks share a ceiling just when this is the same for them.
pub spec fn period_of(charge: Charge, year_start: YearStart, week: Int) -> Int {
  match charge.per {
    some(:week) => week
    some(:year) => tax_year(week, year_start)
    some(:production) | none => 0
  }
}

// Whether pay to date, and the charge to date, start again from nothing in this week.
pub spec fn restarts_in(charge: Charge, year_start: YearStart, week: Int) -> Bool {
  period_of(charge, year_start, week) != period_of(charge, year_start, week - 1)
}

// Pay to date as the week begins. It has the pay that was above a ceiling, but none from before the
// charge was in force.
pub spec fn pay_before(lines: [Line], charge: Charge, year_start: YearStart, week: Int) -> Int {
  claim result >= 0

  if week <= 0 or restarts_in(charge, year_start, week) { return 0 }
  pay_before(lines, charge, year_start, week - 1)
    + if rate_in(charge.rates, week - 1) is none { 0 } else { pay_in(lines, charge, week - 1) }
}

// The exact charge on a week's pay, in millionths of a cent. It's at that week's percent, so far as
// pay to date stays within that week's ceiling.
pub spec fn exact_in(lines: [Line], charge: Charge, year_start: YearStart, week: Int) -> Int {
  claim result >= 0

  rate = rate_in(charge.rates, week) else return 0
  pay = pay_in(lines, charge, week)
  ceiling = rate.ceiling else return pay * rate.percent.units
  min(pay, max(ceiling.units - pay_before(lines, charge, year_start, week), 0)) * rate.percent.units
}

// The exact charge to date as the week begins.
pub spec fn exact_before(lines: [Line], charge: Charge, year_start: YearStart, week: Int) -> Int {
  claim result >= 0

  if week <= 0 or restarts_in(charge, year_start, week) { return 0 }
  exact_before(lines, charge, year_start, week - 1) + exact_in(lines, charge, year_start, week - 1)
}

pub spec fn rounded(millionths: Int) -> Int { (millionths + 500_000) / 1_000_000 }

// Whether it's a whole number of units, such as dollars or pounds.
pub spec fn is_whole(cents: Int) -> Bool { cents % 100 == 0 }

// The nearest whole unit, in cents. A half goes up.
pub spec fn nearest_unit(cents: Int) -> Int { (cents + 50).floor_div(100) * 100 }

// It's the whole unit just below or just above, so an amount that's whole already stays as it is.
pub spec fn is_rounded(shown: Money, exact: Money) -> Bool {
  is_whole(shown.units) and -100 < shown.units - exact.units < 100
}

// The column adds up to the nearest unit to its total. If its own nearest units do, it has those.
pub spec fn rounds_column(shown: [Money], exact: [Money]) -> Bool {
  total = nearest_unit(exact.sum(amount => amount.units))
  shown.size == exact.size
    and shown.sum(amount => amount.units) == total
    and (every at, amount in exact { is_rounded(shown[at], amount) })
    and (exact.sum(amount => nearest_unit(amount.units)) != total
      or every at, amount in exact { shown[at].units == nearest_unit(amount.units) })
}

pub spec fn rounded_percent(cents: Int, percent: Percent) -> Int { rounded(cents * percent.units) }

// A week costs what it adds to the rounded charge to date.
pub spec fn owed_in(lines: [Line], charge: Charge, year_start: YearStart, week: Int) -> Int {
  claim result >= 0

  before = exact_before(lines, charge, year_start, week)
  rounded(before + exact_in(lines, charge, year_start, week)) - rounded(before)
}

// What one person's lines owe under one charge, for the weeks before this one.
pub spec fn owed_before(lines: [Line], charge: Charge, year_start: YearStart, week: Int) -> Int {
  if week <= 0 { return 0 }
  owed_before(lines, charge, year_start, week - 1) + owed_in(lines, charge, year_start, week - 1)
}

pub spec fn owed(lines: [Line], charge: Charge, year_start: YearStart) -> Int {
  owed_before(lines, charge, year_start, week_count)
}

// The part of owed_before that's for the weeks of one tax year.
pub spec fn owed_in_year_before(
  year: Int,
  lines: [Line],
  charge: Charge,
  year_start: YearStart,
  week: Int,
) -> Int {
  if week <= 0 { return 0 }
  owed_in_year_before(year, lines, charge, year_start, week - 1)
    + if tax_year(week - 1, year_start) == year {
      owed_in(lines, charge, year_start, week - 1)
    } else {
      0
    }
}

pub spec fn owed_in_year(year: Int, lines: [Line], charge: Charge, year_start: YearStart) -> Int {
  owed_in_year_before(year, lines, charge, year_start, week_count)
}

pub spec fn has_a_week_in(year: Int, line: Line, year_start: YearStart) -> Bool {
  any week in line.first_week..line.last_week + 1 { tax_year(week, year_start) == year }
}

pub spec fn are_years_in(amounts: Map<Int, Money>, lines: [Line], year_start: YearStart) -> Bool {
  every year, _ in amounts { lines.any(line => has_a_week_in(year, line, year_start)) }
}

pub spec fn lines_of(person: Str, lines: [Line]) -> [Line] {
  lines.filter(line => line.person == person)
}

// What one person in a whole budget owes under all of the charges.
pub spec fn owed_by(person: Str, lines: [Line], charges: [Charge], year_start: YearStart) -> Int {
  charges.sum(charge => owed(lines_of(person, lines), charge, year_start))
}

// What these people in a whole budget owe under one charge, for one tax year.
pub spec fn owed_by_all(
  year: Int,
  people: [Text],
  lines: [Line],
  charge: Charge,
  year_start: YearStart,
) -> Int {
  people.sum(person => owed_in_year(year, lines_of(person, lines), charge, year_start))
}

pub spec fn department_pay_in(department: Str, lines: [Line], charge: Charge, week: Int) -> Int {
  claim 0 <= result <= pay_in(lines, charge, week)

  lines.sum(line => if line.department == department { line_pay_in(line, charge, week) } else { 0 })
}

// A share is seldom a whole number of cents, so it's defined as lying between two roundings.
pub type Rounding = down | up

pub spec fn prorated(cents: Int, part: Int, whole: Int, rounding: Rounding) -> Int {
  if whole <= 0 { return 0 }
  match rounding {
    :down => cents * part / whole
    :up => (cents * part + whole - 1) / whole
  }
}

// A department's share of one person's charge, for the weeks before this one. What each week adds
// to the charge is shared in proportion to that week's pay.
pub spec fn share_before(
  department: Str,
  lines: [Line],
  charge: Charge,
  year_start: YearStart,
  week: Int,
  rounding: Rounding,
) -> Int {
  if week <= 0 { return 0 }
  share_before(department, lines, charge, year_start, week - 1, rounding) + prorated(
    owed_in(lines, charge, year_start, week - 1),
    department_pay_in(department, lines, charge, week - 1),
    pay_in(lines, charge, week - 1),
    rounding,
  )
}

pub spec fn share(
  department: Str,
  lines: [Line],
  charge: Charge,
  year_start: YearStart,
  rounding: Rounding,
) -> Int {
  share_before(department, lines, charge, year_start, week_count, rounding)
}

pub spec fn shares(
  department: Str,
  lines: [Line],
  charges: [Charge],
  year_start: YearStart,
  rounding: Rounding,
) -> Int {
  charges.sum(charge => share(department, lines, charge, year_start, rounding))
}

// A department's share of all that these people in a whole budget owe.
pub spec fn borne_by(
  department: Str,
  people: [Text],
  lines: [Line],
  charges: [Charge],
  year_start: YearStart,
  rounding: Rounding,
) -> Int {
  people.sum(person => shares(department, lines_of(person, lines), charges, year_start, rounding))
}

// Whether the last week with covered pay before this one, since the ceiling started, ended at or
// above the ceiling then in force.
pub spec fn was_stopped(lines: [Line], charge: Charge, year_start: YearStart, week: Int) -> Bool {
  if week <= 0 or restarts_in(charge, year_start, week) { return false }
  pay = pay_in(lines, charge, week - 1)
  if pay > 0 and rate_in(charge.rates, week - 1) is some(rate) {
    rate.ceiling is some(ceiling)
      and pay_before(lines, charge, year_start, week - 1) + pay >= ceiling.units
  } else {
    was_stopped(lines, charge, year_start, week - 1)
  }
}

// Either the week's pay takes pay to date up to the ceiling, or it's the first to be stopped by a
// lowered ceiling that was already passed.
pub spec fn reaches_ceiling(
  lines: [Line],
  charge: Charge,
  year_start: YearStart,
  week: Int,
) -> Bool {
  ceiling = rate_in(charge.rates, week)?.ceiling else return false
  before = pay_before(lines, charge, year_start, week)
  pay = pay_in(lines, charge, week)
  before < ceiling.units <= before + pay
    or (pay > 0 and before >= ceiling.units and not was_stopped(lines, charge, year_start, week))
}

// Whether these are just the weeks in which the pay reaches the ceiling, in order and each once.
pub spec fn are_weeks_reached(
  listed: [Week],
  lines: [Line],
  charge: Charge,
  year_start: YearStart,
) -> Bool {
  (every week in 0..week_count {
    listed.has(week) == reaches_ceiling(lines, charge, year_start, week)
  }) and every at in 1..listed.size { listed[at - 1] < listed[at] }
}

pub spec fn ever_reaches_ceiling(lines: [Line], charge: Charge, year_start: YearStart) -> Bool {
  any week in 0..week_count { reaches_ceiling(lines, charge, year_start, week) }
}

pub spec fn charges_reached(lines: [Line], charges: [Charge], year_start: YearStart) -> [Charge] {
  charges.filter(charge => ever_reaches_ceiling(lines, charge, year_start))
}
