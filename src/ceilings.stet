// Follows one person's pay week by week under one charge, so that a ceiling is used up only once.
import ./budget { Line }
import ./money { Amount, Money, percent_of }
import ./rates { Ceiling, Charge }
import ./weeks { Week, week_count }

// What one charge comes to for one person.
pub data Assessment {
  total: Money = 0,
  by_department: Map<Text, Money> = Map(),
  weeks_reached: List<Week> = [],
}

pub fn applies_to(charge: Charge, line: Line) -> Bool {
  if line.kind is :rental and not charge.includes_rentals { return false }
  charge.union is none or charge.union == line.union
}

// Returns the first week from `start` on that any line covers, or week_count if there's none.
fn next_week_worked(lines: [Line], start: Int) -> Int {
  var next = week_count
  for line in lines {
    if line.last_week >= start { next = min(next, max(line.first_week, start)) }
  }

  next
}

fn pay_by_department(lines: [Line], charge: Charge, week: Week) -> Map<Text, Money> {
  var pay = Map<Text, Money>()
  for line in lines {
    if line.first_week <= week <= line.last_week and applies_to(charge, line) {
      pay.get_or_insert(line.department, 0) += line.weekly_pay
    }
  }

  pay
}

// Unless the ceiling is weekly, this rounds the charge to date, so that rounding can't build up.
fn charge_for_week(charge: Charge, earlier_pay: Amount, pay: Amount) -> Amount {
  percent = charge.percent
  match charge.ceiling {
    :weekly(limit) => percent_of(min(pay, limit), percent)
    :production(limit) => percent_of(min(earlier_pay + pay, limit), percent)
      - percent_of(min(earlier_pay, limit), percent)
    :unlimited => percent_of(earlier_pay + pay, percent) - percent_of(earlier_pay, percent)
  }
}

fn is_reached(ceiling: Ceiling, earlier_pay: Amount, pay: Amount) -> Bool {
  match ceiling {
    :weekly(limit) => pay >= limit
    :production(limit) => earlier_pay < limit <= earlier_pay + pay
    :unlimited => false
  }
}

// Shares a week's charge in proportion to pay. In a tie, the earlier department gets the odd cent.
fn share_out(edit by_department: Map<Text, Money>, due: Money, pay: Map<Text, Money>) {
  if due == 0 { return }
  payers = pay.entry_list()
  shares = due.split_by_weights(payers.map(payer => payer.value.units))
    else panic("a charge is only due on pay")
  for at, share in shares { by_department.get_or_insert(payers[at].key, 0) += share }
}

// The lines are all of one person's, in any order of weeks.
pub fn assess(lines: [Line], charge: Charge) -> Assessment {
  var assessment = Assessment {}, earlier_pay: Money = 0, week = next_week_worked(lines, 0)
  while week < week_count {
    payers = pay_by_department(lines, charge, week)
    pay = payers.values().sum()
    due = charge_for_week(charge, earlier_pay, pay)
    assessment.total += due
    share_out(edit assessment.by_department, due, payers)
    if is_reached(charge.ceiling, earlier_pay, pay) { assessment.weeks_reached.push(week) }
    earlier_pay += pay
    week = next_week_worked(lines, week + 1)
  }

  assessment
}
