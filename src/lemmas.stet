// Facts about the definitions in rules.stet, which the other modules' proofs use.
import ./budget { Line }
import ./money { Money }
import ./rates { Charge }
import ./rules {
  Rounding, cents_for, cents_in, charges_reached, ever_reaches_ceiling, exact_before, lines_of,
  owed, owed_before, owed_by, owed_in_year, owed_in_year_before, pay_before, pay_in, period_of,
  reaches_ceiling, share, share_before, shares, tax_year, was_stopped,
}
import ./tax_years { YearStart }
import ./weeks { week_count }

pub proof fn tax_years_never_go_back(earlier: Int, later: Int, start: YearStart) {
  require earlier <= later
  claim tax_year(earlier, start) <= tax_year(later, start)
}

pub proof fn idle_weeks_add_nothing(
  lines: [Line],
  charge: Charge,
  year_start: YearStart,
  start: Int,
  end: Int,
) {
  require 0 <= start <= end
  require every line in lines {
    line.last_week < start or end <= line.first_week or start == end
  }

  decreases end - start

  spec is_same_period = period_of(charge, year_start, start) == period_of(charge, year_start, end)
  claim pay_before(lines, charge, year_start, end)
    == if is_same_period { pay_before(lines, charge, year_start, start) } else { 0 }
  claim exact_before(lines, charge, year_start, end)
    == if is_same_period { exact_before(lines, charge, year_start, start) } else { 0 }
  claim was_stopped(lines, charge, year_start, end)
    == (is_same_period and was_stopped(lines, charge, year_start, start))
  claim every year: Int {
    owed_in_year_before(year, lines, charge, year_start, end)
      == owed_in_year_before(year, lines, charge, year_start, start)
  }

  claim owed_before(lines, charge, year_start, end) == owed_before(lines, charge, year_start, start)
  claim every week in start..end { not reaches_ceiling(lines, charge, year_start, week) }
  claim every department: Text {
    every rounding: Rounding {
      share_before(department, lines, charge, year_start, end, rounding)
        == share_before(department, lines, charge, year_start, start, rounding)
    }
  }

  if start < end {
    idle_weeks_add_nothing(lines, charge, year_start, start, end - 1)
  }
}

// Two sets of lines that pay the same in every week owe the same.
pub proof fn only_weekly_pay_matters(
  a: [Line],
  b: [Line],
  charge: Charge,
  year_start: YearStart,
  end: Int,
) {
  require every week in 0..end { pay_in(a, charge, week) == pay_in(b, charge, week) }
  decreases end
  claim pay_before(a, charge, year_start, end) == pay_before(b, charge, year_start, end)
  claim exact_before(a, charge, year_start, end) == exact_before(b, charge, year_start, end)
  claim was_stopped(a, charge, year_start, end) == was_stopped(b, charge, year_start, end)
  claim owed_before(a, charge, year_start, end) == owed_before(b, charge, year_start, end)
  claim every year: Int {
    owed_in_year_before(year, a, charge, year_start, end)
      == owed_in_year_before(year, b, charge, year_start, end)
  }

  if end > 0 { only_weekly_pay_matters(a, b, charge, year_start, end - 1) }
}

// The order of the budget's lines changes nothing that the rules say about a person.
pub proof fn order_is_ignored(
  person: Str,
  a: [Line],
  b: [Line],
  charges: [Charge],
  year_start: YearStart,
) {
  require is_permutation(a, b)

  spec own_a = lines_of(person, a)
  spec own_b = lines_of(person, b)
  claim owed_by(person, a, charges, year_start) == owed_by(person, b, charges, year_start) by {
    prove every charge in charges {
      owed(own_a, charge, year_start) == owed(own_b, charge, year_start)
    } by {
      only_weekly_pay_matters(own_a, own_b, charge, year_start, week_count)
    }
  }

  claim every charge in charges {
    every year: Int {
      owed_in_year(year, own_a, charge, year_start) == owed_in_year(year, own_b, charge, year_start)
    }
  } by {
    only_weekly_pay_matters(own_a, own_b, charge, year_start, week_count)
  }

  claim every department: Text {
    every rounding: Rounding {
      shares(department, own_a, charges, year_start, rounding)
        == shares(department, own_b, charges, year_start, rounding)
    }
  } by {
    prove every charge in charges {
      share(department, own_a, charge, year_start, rounding)
        == share(department, own_b, charge, year_start, rounding)
    } by {
      shares_to_date_agree(department, own_a, own_b, charge, year_start, week_count, rounding)
    }
  }

  claim every charge: Charge {
    every week in 0..week_count {
      reaches_ceiling(own_a, charge, year_start, week)
        == reaches_ceiling(own_b, charge, year_start, week)
    }
  }

  claim identical(
    charges_reached(own_a, charges, year_start),
    charges_reached(own_b, charges, year_start),
  ) by {
    filter_same(
      charges,
      charge => ever_reaches_ceiling(own_a, charge, year_start),
      charge => ever_reaches_ceiling(own_b, charge, year_start),
    )
  }

  prove is_permutation(own_a, own_b)
}

// The induction over weeks that order_is_ignored needs for the departments' shares.
proof fn shares_to_date_agree(
  department: Str,
  a: [Line],
  b: [Line],
  charge: Charge,
  year_start: YearStart,
  end: Int,
  rounding: Rounding,
) {
  require is_permutation(a, b)
  decreases end
  claim share_before(department, a, charge, year_start, end, rounding)
    == share_before(department, b, charge, year_start, end, rounding)

  if end > 0 {
    shares_to_date_agree(department, a, b, charge, year_start, end - 1, rounding)
    only_weekly_pay_matters(a, b, charge, year_start, end - 1)
  }
}

// Looking up each key once, and missing none, finds the whole of what's in the map.
pub proof fn lookups_add_up<T: Exact, K: Key>(
  items: [T],
  key_of: fn(T) -> K,
  amounts: Map<K, Money>,
) {
  require items.all_distinct(key_of)
  require every key, _ in amounts { items.any(item => key_of(item) == key) }
  claim items.sum(item => cents_for(key_of(item), amounts)) == cents_in(amounts)

  sum_by_rows_or_columns(
    items,
    amounts.entry_list(),
    (item, entry) => if key_of(item) == entry.key { entry.value.units } else { 0 },
    item => cents_for(key_of(item), amounts),
    entry => entry.value.units,
  )
}
