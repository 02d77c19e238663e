// These tests read the printed text back, as the accountant would.
import time { Date }
import ./samples {
  Cents, DatedCharge, DaysIn, SmallCharge, SmallLine, changing, charge, rate, wages,
}
import ./old_method

// The old function charges nothing unless its amounts are given. There's a table by charge if a
// year's start is.
fn report_on(
  lines: [Line],
  charges: [Charge],
  old_charges: [Amount] = [],
  flat: Percent = 0,
  year_start: YearStart? = none,
  precision: Precision = :cents,
) -> Text {
  capped = costing.cost(lines, charges, year_start else YearStart {})
  answer: List<Amount> = if old_charges.is_empty() {
    List.filled(lines.size, 0)
  } else {
    old_charges
  }

  write(lines, charges, capped, answer, flat, year_start, precision)
}

// Generated charges all have one name, so this tells their rows apart.
fn numbered(charges: [Charge]) -> List<Charge> {
  List.filled_by(charges.size, at => Charge { ..charges[at], name: "Charge {at}" })
}

// Returns the cells of one section, without its title and headings. Columns are two spaces apart.
fn section(printed: Str, number: Size) -> List<List<Text>> {
  text = printed.split_text("\n\n").get(number) else panic("the report has that section")
  rows = text.lines()
  rows[min(2, rows.size)..].map(row => {
    row.split_text("  ").filter(cell => not cell.is_empty()).map(cell => Text(cell.trim()))
  })
}

fn cents(cell: Str) -> Int {
  cell.replace(",", "").replace(".", "").to_int() else panic("it's an amount")
}

// Reads an amount that has no point, in cents.
fn whole(cell: Str) -> Int {
  100 * (cell.replace(",", "").to_int() else panic("it's whole"))
}

fn nearest(cell: Str) -> Int { (cents(cell) + 50) / 100 * 100 }

// How far the result says that the estimate is above the charges.
fn excess(result_cell: Str) -> Int {
  match result_cell.words().list() {
    ["overcharged", "by", amount] => cents(amount)
    ["undercharged", "by", amount] => -cents(amount)
    ["exact"] => 0
    else => panic("it's a result")
  }
}

// Turns "A to C, E" back into each week's Monday.
fn mondays(cell: Str) -> List<Date> {
  cell.split_text(", ").list().flat_map(run => {
    (first, last) = run.cut_text(" to ")
    start = Date.read(first) else panic("it's a date")
    end = Date.read(last else first) else panic("it's a date")
    start.through(end).filter(day => day.weekday() == 1)
  })
}

// Each row's amounts add up to the last row's, and to its own last one in the table by charge.
fn adds_up(amounts: [List<Int>], is_by_charge: Bool) -> Bool {
  total = amounts.last() else panic("there's a total")
  total == List.filled_by(total.size, at => amounts[..amounts.size - 1].sum(row => row[at]))
    and (not is_by_charge or amounts.all(row => row[..row.size - 1].sum() == row[row.size - 1]))
}

test "each printed table has everyone's own charges, and its columns add up" (
  small_lines: List<(SmallLine, Cents)>,
  small_charges: List<DatedCharge>,
  flat: Percent,
) {
  lines = small_lines.map(((small, _)) => small.line())
  charges = small_charges.map(small => small.charge())
  old_charges: List<Amount> = small_lines.map(((_, old_cents)) => Money.units(old_cents))
  capped = costing.cost(lines, charges)
  printed = report_on(lines, charges, old_charges, flat)

  for number in 0..3 {
    var rows = section(printed, number)
    total_row = rows.pop() else panic("there's a total")
    expect total_row[0] == "Film total" and cents(total_row[3]) == capped.total.units
    for column in 1..=4 {
      expect rows.sum(row => cents(row[column])) == cents(total_row[column])
    }

    for row in rows + [total_row] { expect excess(row[5]) == cents(row[4]) - cents(row[3]) }

    names = lines.map(line => if number == 2 { line.person } else { line.department })
    owed = if number == 2 { capped.by_person } else { capped.by_department }
    expect rows.map(row => row[0]) == Set.of(names).keys().sorted()
    for row in rows {
      expect cents(row[3]) == (owed.get(row[0]) else 0).units
      expect cents(row[4])
        == if number == 0 {
          (cents(row[1]) * flat.units + 500_000) / 1_000_000
        } else {
          small_lines.sum(((small, old_cents)) => {
            name = if number == 2 { small.person.name } else { small.department.name }
            if name == row[0] { old_cents } else { 0 }
          })
        }
    }
  }
}

test "the printed table by charge adds up, across and down, to the departments' charges" (
  small_lines: List<SmallLine>,
  dated: List<DatedCharge>,
  days: DaysIn,
) {
  lines = small_lines.map(small => small.line())
  charges = numbered(dated.map(small => small.charge()))
  year_start = samples.year_start(days)
  capped = costing.cost(lines, charges, year_start)
  printed = report_on(lines, charges, year_start: year_start)

  new_year = (days - 2).floor_div(7)  // Week 0 starts on 3 January.
  var years = List<Int>()
  if lines.any(line => line.first_week < new_year) { years.push(-1) }
  if lines.any(line => line.last_week >= new_year) { years.push(0) }
  headings = printed.cut_text("Charges, by tax year\n").1 else panic("the table is there")
  expect headings.lines()[0].words().map(word => Text(word))
    == ["Charge"] + years.map(year => "{year}") + ["Total"]

  var rows = section(printed, 3)
  for row in rows {
    expect row[1..=years.size].sum(cell => cents(cell)) == cents(row[years.size + 1])
  }

  total_row = rows.pop() else panic("there's a total")
  for column in 1..total_row.size {
    expect rows.sum(row => cents(row[column])) == cents(total_row[column])
  }

  expect total_row[0] == "Film total"
  expect total_row.last() == section(printed, 0).last().map(row => row[3])
  expect rows.map(row => row[0]) == charges.map(each_charge => each_charge.name)
  for at, row in rows {
    for column, year in years {
      expect cents(row[column + 1]) == (capped.by_charge[at].get(year) else 0).units
    }
  }
}

test "a line with no pay has a column for each of its years" {
  lines = [wages("Ann", "Art", 50, 110, 0)]
  expect report_on(lines, [charge(10, :unlimited)], year_start: YearStart {}).contains("""
    Charge         0     1     2  Total
    Pension     0.00  0.00  0.00   0.00
    Film total  0.00  0.00  0.00   0.00
    """)
}

test "each ceiling that's reached is printed once, with all of its weeks" (
  small_lines: List<SmallLine>,
  small_charges: List<SmallCharge>,
) {
  lines = small_lines.map(small => small.line())
  charges = numbered(small_charges.map(small => small.charge()))
  printed = report_on(lines, charges)

  reached = costing.cost(lines, charges).reached.sorted_by(found => found.person)
  expect section(printed, 3).map(row => (row[0], row[1], mondays(row[3]))) == reached.map(
    found => (found.person, found.charge.name, found.weeks.map(week => monday_of(week)))
  )
}

test "each week that's reached is printed once, beside the ceiling that's in force in it" (
  small_lines: List<SmallLine>,
  dated: DatedCharge,
) {
  lines = small_lines.map(small => Line { ..small.line(), person: "Ann" })
  charges = [dated.charge()]
  rows = section(report_on(lines, charges), 3)
  expect Set.of(rows.map(row => row[2])).size == rows.size
  expect rows.map(row => mondays(row[3])[0]).is_sorted()

  printed = rows.flat_map(row => mondays(row[3]).map(monday => (monday, cents(row[2].cut(' ').0))))
  expected = costing.cost(lines, charges).reached.flat_map(found => found.weeks.map(week => {
    started = charges[0].rates.filter(given => (given.first_week else -1) <= week)
    limit = started.max_by(given => given.first_week else -1)?.ceiling else panic("it was reached")
    (monday_of(week), limit.units)
  }))

  expect printed.sorted() == expected
}

test "whoever would owe more without a charge's ceilings is printed in the list, with that charge" (
  small_lines: List<SmallLine>,
  dated: List<DatedCharge>,
  days: DaysIn,
) {
  lines = small_lines.map(small => small.line())
  charges = numbered(dated.map(small => small.charge()))
  year_start = samples.year_start(days)
  listed = section(report_on(lines, charges, year_start: year_start), 4)

  for given in charges {
    lifted = Charge { ..given, rates: given.rates.map(row => rate(row.first_week, row.percent)) }
    in_full = costing.cost(lines, [lifted], year_start).by_person
    for person, owed in costing.cost(lines, [given], year_start).by_person {
      expect in_full.get(person) == owed
        or listed.any(row => row[0] == person and row[1] == given.name)
    }
  }
}

test "each amount of a ceiling has one row, in order of first week" {
  rates_given = [rate(4, 1, 900), rate(3, 1, 500), rate(1, 2, 900), rate(none, 1, 900)]
  printed = report_on([wages("Ann", "Art", 0, 4, 1000)], [changing(:week, rates_given)])
  expect section(printed, 3) == [
    ["Ann", "Pension", "900.00 a week", "0000-01-03 to 0000-01-17, 0000-01-31"],
    ["Ann", "Pension", "500.00 a week", "0000-01-24"],
  ]
}

test "a union's charge is listed at the end only if it applies to no line" {
  lines = [Line { ..wages("Ann", "Art", 1, 1, 100), union: "painters" }]
  used = Charge { ..charge(1, :unlimited), name: "Dues", union: "painters" }
  unused = Charge { ..used, name: "Health", union: "paintres" }
  expect report_on(lines, [used]).ends_with("\nNobody reaches a ceiling.\n")
  expect report_on(lines, [used, unused]).ends_with("\nCharges that apply to no line\nHealth\n")
}

test "so is a charge that starts after the last line that it covers" {
  lines = [wages("Ann", "Art", 1, 2, 100), Line { ..wages("Ann", "Art", 1, 9, 5), kind: :rental }]
  expect report_on(lines, [changing(none, [rate(2, 1)])]).ends_with("a ceiling.\n")
  expect report_on(lines, [changing(none, [rate(3, 1)])])
    .ends_with("\nCharges that apply to no line\nPension\n")
}

test "the largest budget that's accepted is shared out and printed" {
  charges = [charge(100, :unlimited)]
  lines = budget.read(
    """
      person,department,job,kind,start,weeks,weekly_pay
      Ann,Art,,wages,2027-03-01,1,46116860184273879.03
      Ann,Props,,wages,2027-03-01,1,46116860184273879.04
      """,
    charges,
  )

  printed = report_on(lines, charges, lines.map(line => line.weekly_pay), 100)
  expect section(printed, each(0, 1)).map(row => row[3])
    == ["46,116,860,184,273,879.03", "46,116,860,184,273,879.04", "92,233,720,368,547,758.07"]
}

test "a department that owes nothing is listed, and one named Production isn't taken for the total" {
  lines = [wages("Ann", "Production", 1, 1, 1000), wages("Ann", "Sound", 2, 2, 500)]
  printed = report_on(lines, [charge(10, :production(800))], [80, 50], 10)
  expect section(printed, 0).map(row => row[0]) == ["Production", "Sound", "Film total"]
  expect section(printed, 1) == [
    ["Production", "1,000.00", "0.00", "80.00", "80.00", "exact"],
    ["Sound", "500.00", "0.00", "0.00", "50.00", "overcharged by 50.00"],
    ["Film total", "1,500.00", "0.00", "80.00", "130.00", "overcharged by 50.00"],
  ]
}

table Lookalike | name: Str            | star: Str {
  exact         | "Film total"         | "*"
  capitals      | "FILM TOTAL"         | "*"
  marked        | "Film total\u{200e}" | "*\u{200b}"
  spaced        | "Film\u{a0}total"    | " *"
}

test "in each table, the total has the fewest stars that tell it from every row, however it's typed" (
  typed: List<(Lookalike, samples.Few)>,
) {
  given = typed.map(((style, stars)) => style.name + style.star.repeat(stars))
  lines = given.map(name => wages(name, name, 1, 1, 1))
  charges = given.map(name => Charge { ..charge(1, :unlimited), name })
  printed = report_on(lines, charges, year_start: YearStart {}, precision: each(:cents, :whole))

  var fewest = 0
  while typed.any(((_, stars)) => stars == fewest) { fewest += 1 }
  for number in 0..4 {
    var row_names = section(printed, number).map(row => row[0])
    expect row_names.pop() == "Film total{"*".repeat(fewest)}"

    // The other rows keep their names. Only the plainly typed ones can be read back as they were.
    expect row_names.size == if number == 3 { given.size } else { Set.of(given).size }
    for at, (style, _) in typed { expect style is not :exact or row_names.has(given[at]) }
  }
}

// The budget with each line's pay multiplied, or none if that's refused.
fn read_scaled(small_lines: [SmallLine], charges: [Charge], factor: Int) -> List<Line>? {
  var text = "person,department,job,kind,start,weeks,weekly_pay,union\n"
  for small in small_lines {
    pay = Money.units(try factor.checked_mul(small.cents + 1))
    text.add("{small.person.name},{small.department.name},,{small.kind.name},")
    text.add("{monday_of(small.first_week)},{small.more_weeks + 1},{pay},\n")
  }

  budget.read(text, charges) catch _ { none }
}

test "any budget is costed and printed, with its pay raised until no more is accepted" (
  small_lines: List<SmallLine>,
  full_charges: samples.Few,
  small_charges: List<DatedCharge>,
) {
  full = Charge { ..charge(100, :unlimited), includes_rentals: true }
  charges = List.filled(full_charges, full) + small_charges.map(small => small.charge())
  var factor = 0
  for bit in reverse 0..63 {
    if read_scaled(small_lines, charges, factor + (1 << bit)) is not none { factor += 1 << bit }
  }

  expect factor > 1_000_000
  lines = read_scaled(small_lines, charges, factor) else panic("that was accepted")
  year_start = YearStart { day: 17 }
  old_charges = old_method.ask(lines, charges)
  printed = report_on(lines, charges, old_charges, 100, year_start)
  total = section(printed, 0).last() else panic("there's a total")
  pay = factor * small_lines.sum(small => (small.cents + 1) * (small.more_weeks + 1))
  expect cents(total[1]) + cents(total[2]) == pay
  expect pay * full_charges <= cents(total[3]) <= pay * charges.size

  rounded = report_on(lines, charges, old_charges, 100, year_start, :whole)
  rounded_total = section(rounded, 3).last() else panic("there's a total")
  expect (whole(rounded_total[rounded_total.size - 1]) - cents(total[3])).abs() <= 50
}

test "in whole units each table adds up, with the nearest amounts if it can, and each Result agrees" (
  small_lines: List<(SmallLine, Cents)>,
  dated: List<DatedCharge>,
  flat: Percent,
  days: DaysIn,
) {
  lines = small_lines.map(((small, _)) => small.line())
  charges = dated.map(small => small.charge())
  old_charges: List<Amount> = small_lines.map(((_, old_cents)) => Money.units(old_cents))
  year_start = samples.year_start(days)
  capped = costing.cost(lines, charges, year_start)
  exact = report_on(lines, charges, old_charges, flat, year_start)
  printed = report_on(lines, charges, old_charges, flat, year_start, :whole)

  for number in 0..4 {
    is_by_charge = number == 3
    rows = section(printed, number)
    exact_rows = section(exact, number)
    expect rows.map(row => row[0]) == exact_rows.map(row => row[0])

    end = if is_by_charge { rows[0].size } else { 5 }
    amounts = rows.map(row => row[1..end].map(cell => whole(cell)))
    closest = exact_rows.map(row => row[1..end].map(cell => nearest(cell)))
    expect adds_up(amounts, is_by_charge)
    if adds_up(closest, is_by_charge) { expect amounts == closest }
    for at, row in amounts {
      for column, amount in row {
        expect (amount - cents(exact_rows[at][column + 1])).abs() < 100
      }
    }

    total = amounts[amounts.size - 1]
    expect total[if is_by_charge { total.size - 1 } else { 2 }] == nearest("{capped.total}")
    if not is_by_charge {
      expect total == closest[closest.size - 1]
      for row in rows { expect 100 * excess(row[5]) == whole(row[4]) - whole(row[3]) }
    }
  }

  // The titles and the two lists are as they were.
  sections = printed.split_text("\n\n").list()
  exact_sections = exact.split_text("\n\n").list()
  expect sections.map(text => text.cut('\n').0) == exact_sections.map(text => text.cut('\n').0)
  expect sections[4..] == exact_sections[4..]

  // The old function's answer doesn't decide which charges are rounded up.
  other = report_on(lines, charges, year_start: year_start, precision: :whole)
  for number in 0..3 {
    expect section(other, number).map(row => row[3]) == section(printed, number).map(row => row[3])
  }
}
