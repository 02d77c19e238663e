// Promises about what one more row of the rates can change, proved for every budget.
import ./budget { Line }
import ./ceilings
import ./costing
import ./lemmas
import ./rates { Charge, Rate }
import ./rules
import ./tax_years { YearStart }
import ./weeks { week_count }

// Whether the two are the same charge, but that `after` has one more row, at this place.
spec fn adds_a_row(before: Charge, after: Charge, row: Int) -> Bool {
  0 <= row < after.rates.size
    and identical(before.rates, after.rates.without(row))
    and before.per == after.per
    and before.includes_rentals == after.includes_rentals
    and before.union == after.union
}

spec fn are_same_terms(a: Rate?, b: Rate?) -> Bool {
  a?.percent == b?.percent and a?.ceiling == b?.ceiling
}

// Whether the row says just what's in force already, from a later week.
spec fn repeats(row: Rate, charge: Charge) -> Bool {
  rules.rate_in(charge.rates, rules.start_of(row)) is some(current)
    and are_same_terms(current, row)
    and rules.start_of(current) < rules.start_of(row)
}

// A row changes nothing that's owed for a week before it starts. So a tax year that's over by then
// costs the same, and so does someone who has left.
pub proof fn a_row_changes_no_earlier_week(
  lines: [Line],
  before: Charge,
  after: Charge,
  row: Int,
  year_start: YearStart,
) {
  require adds_a_row(before, after, row)

  spec start = rules.start_of(after.rates[row])
  claim every week in 0..start {
    rules.owed_in(lines, after, year_start, week) == rules.owed_in(lines, before, year_start, week)
  }

  claim if ceilings.assess(lines, before, year_start) returns first
      and ceilings.assess(lines, after, year_start) returns second {
    every year: Int {
      year >= rules.tax_year(start, year_start)
        or rules.cents_for(year, second.by_year) == rules.cents_for(year, first.by_year)
    }
  }

  claim if ceilings.assess(lines, before, year_start) returns first
      and ceilings.assess(lines, after, year_start) returns second {
    lines.any(line => line.last_week >= start) or second.total == first.total
  }

  end = max(start, 0)
  prove every week in 0..end {
    are_same_terms(rules.rate_in(before.rates, week), rules.rate_in(after.rates, week))
  } by {
    a_row_waits_for_its_week(after.rates, row, week)
  }

  only_terms_in_force_matter(lines, before, after, year_start, end)
  earlier_years_are_over(lines, before, year_start, end, week_count)
  earlier_years_are_over(lines, after, year_start, end, week_count)
  if not lines.any(line => line.last_week >= start) {
    lemmas.idle_weeks_add_nothing(lines, before, year_start, end, week_count)
    lemmas.idle_weeks_add_nothing(lines, after, year_start, end, week_count)
  }
}

// Repeating a charge's terms from a later date, anywhere among its rows, changes nobody's charges.
pub proof fn repeating_changes_nothing(
  lines: [Line],
  charges: [Charge],
  at: Size,
  longer: Charge,
  row: Int,
  year_start: YearStart,
  person: Text,
) {
  require at < charges.size and adds_a_row(charges[at], longer, row)
  require repeats(longer.rates[row], charges[at])
  claim if costing.cost(lines, charges, year_start) returns first
      and costing.cost(lines, charges.with_item_at(at, longer), year_start) returns second {
    second.by_person.get(person) == first.by_person.get(person)
  }

  own = rules.lines_of(person, lines)
  prove every week in 0..week_count {
    are_same_terms(rules.rate_in(charges[at].rates, week), rules.rate_in(longer.rates, week))
  } by {
    a_repeated_row_changes_no_terms(charges[at], longer, row, week)
  }

  only_terms_in_force_matter(own, charges[at], longer, year_start, week_count)
}

// A row is either the one in force, or makes no difference to which one is.
proof fn a_row_waits_for_its_week(rates: [Rate], row: Int, week: Int) {
  require 0 <= row < rates.size
  decreases rates.size
  claim rules.rate_in(rates, week) == rules.rate_in(rates.without(row), week)
    or rules.rate_in(rates, week) == rates[row]

  others = rates[..rates.size - 1]
  if row < others.size { a_row_waits_for_its_week(others, row, week) }
}

proof fn a_repeated_row_changes_no_terms(before: Charge, after: Charge, row: Int, week: Int) {
  require adds_a_row(before, after, row) and repeats(after.rates[row], before)
  claim are_same_terms(rules.rate_in(before.rates, week), rules.rate_in(after.rates, week))

  a_row_waits_for_its_week(after.rates, row, week)
  start = rules.start_of(after.rates[row])
  if rules.rate_in(after.rates, week) == after.rates[row] {
    a_rate_lasts_until_the_next(before.rates, start, week)
  }
}

proof fn a_rate_lasts_until_the_next(rates: [Rate], start: Int, week: Int) {
  require start <= week and every rate in rates { not start < rules.start_of(rate) <= week }
  decreases rates.size
  claim rules.rate_in(rates, week) == rules.rate_in(rates, start)

  if rates.size > 0 {
    a_rate_lasts_until_the_next(rates[..rates.size - 1], start, week)
  }
}

proof fn only_terms_in_force_matter(
  lines: [Line],
  a: Charge,
  b: Charge,
  year_start: YearStart,
  end: Int,
) {
  require a.per == b.per and a.includes_rentals == b.includes_rentals and a.union == b.union
  require every week in 0..end {
    are_same_terms(rules.rate_in(a.rates, week), rules.rate_in(b.rates, week))
  }

  decreases end
  claim rules.pay_before(lines, a, year_start, end) == rules.pay_before(lines, b, year_start, end)
  claim rules.exact_before(lines, a, year_start, end)
    == rules.exact_before(lines, b, year_start, end)
  claim every week in 0..end {
    rules.owed_in(lines, a, year_start, week) == rules.owed_in(lines, b, year_start, week)
  }

  claim rules.owed_before(lines, a, year_start, end) == rules.owed_before(lines, b, year_start, end)
  claim every year: Int {
    rules.owed_in_year_before(year, lines, a, year_start, end)
      == rules.owed_in_year_before(year, lines, b, year_start, end)
  }

  if end > 0 { only_terms_in_force_matter(lines, a, b, year_start, end - 1) }
}

proof fn earlier_years_are_over(
  lines: [Line],
  charge: Charge,
  year_start: YearStart,
  start: Int,
  end: Int,
) {
  require 0 <= start <= end
  decreases end
  claim every year: Int {
    year >= rules.tax_year(start, year_start)
      or rules.owed_in_year_before(year, lines, charge, year_start, end)
        == rules.owed_in_year_before(year, lines, charge, year_start, start)
  }

  if start < end {
    earlier_years_are_over(lines, charge, year_start, start, end - 1)

    // No later week belongs to an earlier year.
    lemmas.tax_years_never_go_back(start, end - 1, year_start)
  }
}
