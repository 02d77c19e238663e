// Follows one person's pay week by week under one charge, so that a ceiling is used up only once.
import ./budget { Line }
import ./lemmas
import ./money { Amount, Money, Unrounded, exact_percent_of, rounded }
import ./rates { Charge, Limit, Rate }
import ./rules
import ./tax_years { YearStart, year_of }
import ./weeks { Week, week_count }

// What one charge comes to for one person.
pub data Assessment {
  total: Money = 0,
  by_department: Map<Text, Money> = Map(),
  by_year: Map<Int, Money> = Map(),
  weeks_reached: List<Week> = [],
}

pub fn applies_to(charge: Charge, line: Line) -> Bool {
  if line.kind is :rental and not charge.includes_rentals { return false }
  charge.union is none or charge.union == line.union
}

// Returns the first week from `start` on that any line covers, or week_count if there's none.
fn next_week_worked(lines: [Line], start: Int) -> Int {
  require 0 <= start <= week_count
  claim start <= result <= week_count
  claim every line in lines {
    line.last_week < start or result <= line.first_week or start == result
  }

  var next = week_count
  for line in lines {
    if line.last_week >= start { next = min(next, max(line.first_week, start)) }
  }

  next
}

fn pay_by_department(lines: [Line], charge: Charge, week: Week) -> Map<Text, Money> {
  claim rules.cents_in(result) == rules.pay_in(lines, charge, week)
  claim rules.are_departments_in(result, lines)
  claim every department: Text {
    rules.cents_for(department, result) == rules.department_pay_in(department, lines, charge, week)
  }

  var pay = Map<Text, Money>()
  for at, line in lines {
    invariant every department: Text {
      rules.cents_for(department, pay)
        == rules.department_pay_in(department, lines[..at], charge, week)
    }

    if line.first_week <= week <= line.last_week and applies_to(charge, line) {
      pay.get_or_insert(line.department, 0) += line.weekly_pay
    }
  }

  pay
}

// A person's pay and exact charge since the ceiling last started again. The pay includes any that
// was above the ceiling.
data ToDate {
  pay: Amount = 0,
  charge: Unrounded = 0,
  last_ceiling: Limit? = none,  // The ceiling that was in force in the last week with pay.
}

fn ToDate.plus_week(self, pay: Amount, rate: Rate) -> ToDate {
  charged = if rate.ceiling is some(limit) {
    min(@pay + pay, limit) - min(@pay, limit)
  } else {
    pay
  }

  ToDate {
    pay: @pay + pay,
    charge: @charge + exact_percent_of(charged, rate.percent),
    last_ceiling: if pay == 0 { @last_ceiling } else { rate.ceiling },
  }
}

fn ToDate.is_stopped(self) -> Bool { @last_ceiling is some(limit) and @pay >= limit }

// Whether the ceiling is reached in the next week, which has this pay and rate.
fn ToDate.reaches_ceiling(self, pay: Amount, rate: Rate) -> Bool {
  limit = rate.ceiling else return false
  if @pay < limit { return @pay + pay >= limit }

  // Pay to date is already at or above the ceiling. If no ceiling has stopped it yet, this one was
  // lowered, and is reached in the first week with pay for it to stop.
  pay > 0 and not @is_stopped()
}

// Whether a ceiling starts again after one week, by the time of a later one.
fn restarts_between(charge: Charge, year_start: YearStart, earlier: Week, later: Week) -> Bool {
  match charge.per {
    some(:week) => earlier != later
    some(:year) => year_of(earlier, year_start) != year_of(later, year_start)
    some(:production) | none => false
  }
}

// Shares a week's charge in proportion to pay. In a tie, the earlier department gets the odd cent.
fn share_out(edit by_department: Map<Text, Money>, due: Amount, pay: Map<Text, Money>) {
  claim rules.cents_in(by_department) == rules.cents_in(old by_department) + due.units
  claim every department, _ in by_department {
    (old by_department).has(department) or pay.has(department)
  }

  claim every department: Text {
    rules.prorated(due.units, rules.cents_for(department, pay), rules.cents_in(pay), :down)
      <= rules.cents_for(department, by_department) - rules.cents_for(department, old by_department)
      <= rules.prorated(due.units, rules.cents_for(department, pay), rules.cents_in(pay), :up)
  }

  if due == 0 { return }
  payers = pay.entry_list()
  shares = due.split_by_weights(payers.map(payer => payer.value.units))
    else panic("a charge is only due on pay")
  spec whole = rules.cents_in(pay)
  prove payers.map(payer => payer.value.units).sum() == whole
  prove every at, share in shares {
    rules.prorated(due.units, payers[at].value.units, whole, :down)
      <= share.units
      <= rules.prorated(due.units, payers[at].value.units, whole, :up)
  }

  for at, share in shares {
    invariant every done in 0..at {
      rules.cents_for(payers[done].key, by_department)
        == rules.cents_for(payers[done].key, old by_department) + shares[done].units
    }

    invariant every department: Text {
      (any done in 0..at { payers[done].key == department })
        or rules.cents_for(department, by_department)
          == rules.cents_for(department, old by_department)
    }

    by_department.get_or_insert(payers[at].key, 0) += share
  }
}

// The lines are all of one person's, in any order of weeks.
pub fn assess(lines: [Line], charge: Charge, year_start: YearStart = YearStart {}) -> Assessment {
  // All pay under the ceiling is charged and none above it, and departments bear the whole charge.
  claim result.total.units == rules.owed(lines, charge, year_start)
  claim rules.cents_in(result.by_department) == result.total.units
  claim rules.are_departments_in(result.by_department, lines)

  // Each department bears its own part of each week's charge, to the cent below or above.
  claim every department: Text {
    rules.share(department, lines, charge, year_start, :down)
      <= rules.cents_for(department, result.by_department)
      <= rules.share(department, lines, charge, year_start, :up)
  }

  // What a week costs goes to that week's tax year.
  claim every year: Int {
    rules.cents_for(year, result.by_year) == rules.owed_in_year(year, lines, charge, year_start)
  }

  claim rules.cents_in(result.by_year) == result.total.units
  claim rules.are_years_in(result.by_year, lines, year_start)

  // A week is listed exactly when the pay reaches the ceiling in it.
  claim rules.are_weeks_reached(result.weeks_reached, lines, charge, year_start)

  var assessment = Assessment {}, to_date = ToDate {}, week = next_week_worked(lines, 0)
  proof lemmas.idle_weeks_add_nothing(lines, charge, year_start, 0, week)
  while week < week_count {
    invariant week == week_count
      or to_date.pay.units == rules.pay_before(lines, charge, year_start, week)
    invariant week == week_count
      or to_date.charge == rules.exact_before(lines, charge, year_start, week)
    invariant week == week_count
      or to_date.is_stopped() == rules.was_stopped(lines, charge, year_start, week)
    invariant assessment.total.units == rules.owed_before(lines, charge, year_start, week)
    invariant rules.cents_in(assessment.by_year) == assessment.total.units
    invariant rules.are_years_in(assessment.by_year, lines, year_start)
    invariant every year: Int {
      rules.cents_for(year, assessment.by_year)
        == rules.owed_in_year_before(year, lines, charge, year_start, week)
    }

    invariant every reached in assessment.weeks_reached { reached < week }
    invariant every department: Text {
      rules.share_before(department, lines, charge, year_start, week, :down)
        <= rules.cents_for(department, assessment.by_department)
        <= rules.share_before(department, lines, charge, year_start, week, :up)
    }

    if charge.rate_in(week) is some(rate) {
      payers = pay_by_department(lines, charge, week)
      pay = payers.values().sum()
      after = to_date.plus_week(pay, rate)

      // Rounding the charge to date keeps half cents from building up.
      due = rounded(after.charge) - rounded(to_date.charge)
      prove after.charge == to_date.charge + rules.exact_in(lines, charge, year_start, week)
      prove due.units == rules.owed_in(lines, charge, year_start, week)
      prove due == 0 or lines.any(line => line.first_week <= week <= line.last_week)
      assessment.total += due
      if due > 0 {
        assessment.by_year.get_or_insert(year_of(week, year_start), 0) += due
      }

      share_out(edit assessment.by_department, due, payers)
      if to_date.reaches_ceiling(pay, rate) { assessment.weeks_reached.push(week) }
      to_date = after
    }

    next = next_week_worked(lines, week + 1)
    proof lemmas.idle_weeks_add_nothing(lines, charge, year_start, week + 1, next)
    proof lemmas.tax_years_never_go_back(week, week + 1, year_start)
    proof lemmas.tax_years_never_go_back(week + 1, next, year_start)
    if next < week_count and restarts_between(charge, year_start, week, next) {
      to_date = ToDate {}
    }

    week = next
  }

  assessment
}
