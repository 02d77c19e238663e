// Sets the capped charges beside the two older estimates, as text for the accountant.
import unicode
import ./budget { Line }
import ./by_charge
import ./ceilings
import ./comparisons { Comparison, Row }
import ./costing { Costing }
import ./money { Amount, Money, Percent }
import ./names
import ./rates { Charge, Limit, Period }
import ./rules
import ./tax_years { YearStart }
import ./weeks { Week, monday_of }

// How the tables show their amounts.
pub type Precision = cents | whole

// Without its commas, the cell is exactly the amount, with two decimal places or with none.
spec fn reads_as(cell: [u8], cents: Int, precision: Precision) -> Bool {
  digits = cell.filter(byte => byte != ',')
  match precision {
    :cents => digits == fixed_point_text(cents, 2)
    :whole => rules.is_whole(cents) and digits == fixed_point_text(cents / 100, 0)
  }
}

fn shown(amount: Amount, precision: Precision) -> Text {
  proved require precision is :cents or rules.is_whole(amount.units)
  claim reads_as(result, amount.units, precision)

  proof decimal_without_commas(amount.units / 100)
  match precision {
    :cents => "{(amount.units / 100).with_commas()}.{(amount.units % 100).zero_pad(2)}"
    :whole => (amount.units / 100).with_commas()
  }
}

fn shown_percent(percent: Percent) -> Text { "{percent.text().without_trailing_zeros()}%" }

spec fn says(cell: [u8], words: [u8], cents: Int, precision: Precision) -> Bool {
  cell.starts_with(words) and reads_as(cell[words.size..], cents, precision)
}

// Whoever was billed more than they owe was overcharged, by the difference.
spec fn judges(cell: [u8], billed: Money, owed: Money, precision: Precision) -> Bool {
  excess = billed.units - owed.units
  (excess > 0 and says(cell, "overcharged by ", excess, precision))
    or (excess < 0 and says(cell, "undercharged by ", -excess, precision))
    or (excess == 0 and cell == "exact")
}

fn verdict(estimate: Money, charges: Money, precision: Precision) -> Text {
  proved require precision is :cents
    or (rules.is_whole(estimate.units) and rules.is_whole(charges.units))
  claim judges(result, estimate, charges, precision)

  if estimate > charges {
    return "overcharged by {shown(estimate - charges, precision)}"
  }

  if estimate < charges {
    return "undercharged by {shown(charges - estimate, precision)}"
  }

  "exact"
}

spec fn shows(cells_shown: [Text], row: Row, precision: Precision) -> Bool {
  cells_shown is [name, wages, rentals, charges, estimate, outcome]
    and name == row.name
    and reads_as(wages, row.wages.units, precision)
    and reads_as(rentals, row.rentals.units, precision)
    and reads_as(charges, row.charges.units, precision)
    and reads_as(estimate, row.estimate.units, precision)
    and judges(outcome, row.estimate, row.charges, precision)
}

fn cells(row: Row, precision: Precision) -> List<Text> {
  proved require precision is :cents or row.is_whole()
  claim shows(result, row, precision)

  [
    row.name,
    shown(row.wages, precision),
    shown(row.rentals, precision),
    shown(row.charges, precision),
    shown(row.estimate, precision),
    verdict(row.estimate, row.charges, precision),
  ]
}

fn shown_comparison(heading: Str, exact: Comparison, precision: Precision) -> Text {
  spec given = if precision is :whole { exact.in_whole_units() } else { exact }

  // Below its headings, the table has the comparison's rows and then its total, so it adds up too.
  claim any unicode.format_table(printed, _) returned text {
    result == text
      and printed.size == given.rows.size + 2
      and (every at, row in given.rows { shows(printed[at + 1], row, precision) })
      and shows(printed[printed.size - 1], given.total_row, precision)
  }

  comparison = if precision is :whole { exact.in_whole_units() } else { exact }
  var rows: List<List<Text>> = [[heading, "Wages", "Rentals", "Charges", "Estimate", "Result"]]
  for row in comparison.rows { rows.push(cells(row, precision)) }
  rows.push(cells(comparison.total_row, precision))
  unicode.format_table(rows, [:left, :right, :right, :right, :right])
}

spec fn shows_years(cells_shown: [Text], row: by_charge.Row, precision: Precision) -> Bool {
  cells_shown.size == row.by_year.size + 2
    and cells_shown[0] == row.name
    and (every at, amount in row.by_year { reads_as(cells_shown[at + 1], amount.units, precision) })
    and reads_as(cells_shown[cells_shown.size - 1], row.total.units, precision)
}

fn year_cells(row: by_charge.Row, precision: Precision) -> List<Text> {
  proved require precision is :cents or row.is_whole()
  claim shows_years(result, row, precision)

  var found: List<Text> = [row.name]
  for amount in row.by_year { found.push(shown(amount, precision)) }
  found.push(shown(row.total, precision))
  found
}

fn shown_by_charge(exact: by_charge.Table, precision: Precision) -> Text {
  spec given = if precision is :whole { exact.in_whole_units() } else { exact }

  // Below its headings, the table has each charge's row and then the total, so it adds up too.
  claim any unicode.format_table(printed, _) returned text {
    result == text
      and printed.size == given.rows.size + 2
      and (every at, row in given.rows { shows_years(printed[at + 1], row, precision) })
      and shows_years(printed[printed.size - 1], given.total_row, precision)
  }

  figures = if precision is :whole { exact.in_whole_units() } else { exact }
  var rows: List<List<Text>> = [["Charge"] + figures.years.map(year => "{year}") + ["Total"]]
  for row in figures.rows { rows.push(year_cells(row, precision)) }
  rows.push(year_cells(figures.total_row, precision))
  unicode.format_table(rows, [:left] + List.filled(figures.years.size + 1, :right))
}

fn shown_ceiling(limit: Limit, per: Period?) -> Text {
  match per {
    some(:week) => "{shown(limit, :cents)} a week"
    some(:year) => "{shown(limit, :cents)} a year"
    some(:production) | none => "{shown(limit, :cents)} in all"
  }
}

// Sorts the weeks by the amount of the ceiling that's in force in each. The amounts are in order of
// their first weeks.
fn weeks_by_ceiling(rising: [Week], charge: Charge) -> Map<Limit?, List<Week>> {
  rising.group_by(week => charge.rate_in(week)?.ceiling)
}

// Returns the first and last week of each unbroken run.
fn runs_of(rising: [Week]) -> List<(Week, Week)> {
  claim every week: Week {
    rising.has(week) == result.any(run => run.0 <= week <= run.1)
  }

  var runs = List<(Week, Week)>()
  for week in rising {
    invariant every run in runs { run.0 <= run.1 }

    if edit runs.last() is some(run) and run.1 + 1 == week {
      run.1 = week
    } else {
      runs.push((week, week))
    }
  }

  runs
}

// Names each week by its Monday, and a run of weeks by its first and last.
fn shown_weeks(rising: [Week]) -> Text {
  runs_of(rising)
    .map(((first, last)) => {
      if first == last { "{monday_of(first)}" } else { "{monday_of(first)} to {monday_of(last)}" }
    })
    .join(", ")
}

expect shown_weeks([0, 2, 3, 4, 6]) == "0000-01-03, 0000-01-17 to 0000-01-31, 0000-02-14"

fn ceilings_reached(capped: Costing) -> Text {
  if capped.reached.is_empty() { return "Nobody reaches a ceiling.\n" }
  var rows: List<List<Text>> = [["Person", "Charge", "Ceiling", "Reached in the week of"]]
  for found in capped.reached.sorted_by(reached => names.key_of(reached.person)) {
    for limit, rising in weeks_by_ceiling(found.weeks, found.charge) {
      ceiling = shown_ceiling(limit else panic("a ceiling was reached"), found.charge.per)
      rows.push([found.person, found.charge.name, ceiling, shown_weeks(rising)])
    }
  }

  "Ceilings reached\n" + unicode.format_table(rows, [:left, :left, :right])
}

// A charge stays in force once it has started, so a line's last week settles this.
fn is_charged(line: Line, charge: Charge) -> Bool {
  ceilings.applies_to(charge, line) and charge.rate_in(line.last_week) is not none
}

// One of these may have a misspelled union, or a mistyped from date.
fn charges_unused(lines: [Line], charges: [Charge]) -> Text {
  unused = charges.filter(charge => not lines.any(line => is_charged(line, charge)))
  if unused.is_empty() { return "" }
  "\nCharges that apply to no line\n"
    + unicode.format_table(unused.map(charge => [charge.name]), [])
}

fn joined(parts: [Text]) -> Text {
  claim every part in parts { result.contains(part) }

  var text = ""
  for part in parts { text += part }

  text
}

// There's a table by charge if `years_shown` says when the tax years start.
pub fn write(
  lines: [Line],
  charges: [Charge],
  capped: Costing,
  old_charges: [Amount],
  flat: Percent,
  years_shown: YearStart? = none,
  precision: Precision = :cents,
) -> Text {
  require old_charges.size == lines.size
  proved require capped.is_balanced() and capped.has_only_names_in(lines)
  proved require if years_shown is some(year_start) {
    capped.by_charge.size == charges.size and capped.has_only_years_in(lines, year_start)
  }

  // The report has all three tables, for just the figures that it was given.
  spec given = comparisons.compare(lines, capped, old_charges, flat)
  claim result.contains(shown_comparison("Department", given.against_flat, precision))
  claim result.contains(shown_comparison("Department", given.against_old, precision))
  claim result.contains(shown_comparison("Person", given.people, precision))
  claim if years_shown is some(year_start) {
    result.contains(
      shown_by_charge(by_charge.tabulate(lines, charges, capped, year_start), precision)
    )
  }

  tables = comparisons.compare(lines, capped, old_charges, flat)
  var parts: List<Text> = [
    "Departments, against the flat {shown_percent(flat)} of wages\n",
    shown_comparison("Department", tables.against_flat, precision),
    "\nDepartments, against the old function\n",
    shown_comparison("Department", tables.against_old, precision),
    "\nPeople, against the old function\n",
    shown_comparison("Person", tables.people, precision),
  ]

  if years_shown is some(year_start) {
    parts.push("\nCharges, by tax year\n")
    parts.push(shown_by_charge(by_charge.tabulate(lines, charges, capped, year_start), precision))
  }

  parts.push("\n" + ceilings_reached(capped) + charges_unused(lines, charges))
  joined(parts)
}
