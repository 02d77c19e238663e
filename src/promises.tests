// The proofs start from lines that have been read. These tests start from the text of the files.
import random
import time { Date }
import unicode
import ./costing { Costing }
import ./money { Money }
import ./old_method
import ./report
import ./samples { Cents, DatedCharge, Department, Person, SmallChange, SmallLine, Union }
import ./weeks { Week }

table full_name(person: Person) -> Str {
  :ann => "Zoé Park"
  :bo  => "Zoe Park"  // An accent tells two people apart.
}

table department_name(department: Department) -> Str {
  :art    => "Art Décor"
  :camera => "Camera"
  :props  => "Set Props"
}

type Spelling =
  | plain
  | capitals
  | lower_case
  | padded
  | no_break_spaces
  | separate_accents
  | quoted
  | marked

fn spelled(name: Str, spelling: Spelling) -> Text {
  match spelling {
    :plain => name
    :capitals => unicode.upper(name)
    :lower_case => unicode.lower(name)
    :padded => " {name.replace(" ", " \t ")}  "
    :no_break_spaces => "\u{a0}{name.replace(" ", "\u{a0}")}"
    :separate_accents => unicode.nfd(name)
    :marked => "\u{200e}{name}"  // Text that's pasted from elsewhere can have this invisible mark.
    :quoted => "\"{name}\""
  }
}

// The ways of typing a row that mustn't change what it means.
data Typing { spelling: Spelling = :plain, days_after_monday: Days = 0 }
type Days = Int where 0 <= it <= 6

fn with_full_names(small: SmallLine) -> Line {
  Line {
    ..small.line(),
    person: full_name(small.person),
    department: department_name(small.department),
  }
}

// The generated weeks count from a Monday in December, so that some lines run into the next year.
fn date_in(week: Int, days_after_monday: Days) -> Date {
  Date { year: 2026, month: 12, day: 14 }.plus_days(7 * week + days_after_monday)
    else panic("that's in 2026 or 2027")
}

// In the files, 2027 begins in week 2. This starts a tax year there for lines that weren't moved.
const in_week_two = YearStart { month: 1, day: 17 }

fn row(line: Line, typing: Typing = Typing {}) -> Text {
  person = spelled(line.person, typing.spelling)
  department = spelled(line.department, typing.spelling)
  start = date_in(line.first_week, typing.days_after_monday)
  week_total = line.last_week - line.first_week + 1
  union = line.union.map(name => spelled(name, typing.spelling)) else ""
  "{person},{department},,{line.kind.name},{start},{week_total},{line.weekly_pay},{union}"
}

// Each union has a charge of 0%, since a line is refused if its union has none.
fn rates_file(charges: [Charge]) -> Text {
  var text = "charge,percent,ceiling,per,rentals,union,from\n"
  for union in Union.all { text.add("{union.name},0,,,excluded,{union.name},\n") }
  for at, charge in charges {
    rentals = if charge.includes_rentals { "included" } else { "excluded" }
    for number, rate in charge.rates {
      ceiling = "{rate.ceiling?.text() else ""},{charge.per?.name else ""}"
      from = rate.first_week.map(week => "{date_in(week, (at + number) % 7)}") else ""
      text.add("Charge {at},{rate.percent},{ceiling},{rentals},{charge.union else ""},{from}\n")
    }
  }

  text
}

fn read_rows(rows: [Text], charges: [Charge]) -> (List<Line>, List<Charge>) {
  charges_read = rates.read(rates_file(charges))
  text = "person,department,job,kind,start,weeks,weekly_pay,union\n" + rows.join("\n")
  (budget.read(text, charges_read), charges_read)
}

fn cost_of_rows(rows: [Text], charges: [Charge]) -> Costing {
  (lines, charges_read) = read_rows(rows, charges)
  costing.cost(lines, charges_read)
}

fn report_on_rows(rows: [Text], charges: [Charge]) -> Text {
  (lines, charges_read) = read_rows(rows, charges)
  old_charges = old_method.ask(lines, charges_read)
  report.write(
    lines,
    charges_read,
    costing.cost(lines, charges_read),
    old_charges,
    20,
    YearStart {},
  )
}

// A name is shown as it was first spelled, so a comparison has to undo that spelling.
fn plain(name: Str) -> Text { unicode.nfc(unicode.lower(name)).replace("\u{200e}", "") }

fn by_plain_name(amounts: Map<Text, Money>) -> List<(Text, Money)> {
  amounts.map((name, amount) => (plain(name), amount)).sorted()
}

// Divides the line's pay at one amount, and its weeks in every way.
fn splits(whole: Line, cut: Cents) -> List<(Line, Line)> {
  part = Money.units(cut % (whole.weekly_pay.units + 1))
  var pairs: List<(Line, Line)> = [
    (Line { ..whole, weekly_pay: part }, Line { ..whole, weekly_pay: whole.weekly_pay - part }),
  ]
  for week in whole.first_week..whole.last_week {
    pairs.push((Line { ..whole, last_week: week }, Line { ..whole, first_week: week + 1 }))
  }

  pairs
}

type SomeCharges = List<DatedCharge> where it.size > 0

test "splitting a row of the file changes nobody's charges, however its parts are typed" (
  others: List<SmallLine>,
  whole: SmallLine,
  small_charges: SomeCharges,
  cut: Cents,
  new_department: Department,
  first_typing: Typing,
  second_typing: Typing,
) {
  charges = small_charges.map(small => small.charge())
  other_rows = others.map(other => row(with_full_names(other)))
  before = cost_of_rows(other_rows + [row(with_full_names(whole))], charges)
  for (first, second) in splits(with_full_names(whole), cut) {
    moved = Line { ..second, department: department_name(new_department) }
    rows: List<Text> = [row(moved, second_typing)] + other_rows + [row(first, first_typing)]
    expect by_plain_name(cost_of_rows(rows, charges).by_person) == by_plain_name(before.by_person)
  }
}

test "the files cost what their lines do, however the rows are typed and ordered" (
  typed: List<(SmallLine, Typing)>,
  small_charges: SomeCharges,
  seed: Int,
) {
  charges = small_charges.map(small => small.charge())
  expected = costing.cost(typed.map(((small, _)) => with_full_names(small)), charges, in_week_two)

  var rows = typed.map(((small, typing)) => row(with_full_names(small), typing))
  var rng = random.new(seed)
  rng.shuffle(edit rows)
  found = cost_of_rows(rows, charges)

  expect by_plain_name(found.by_person) == by_plain_name(expected.by_person)
  expect by_plain_name(found.by_department) == by_plain_name(expected.by_department)
  expect ceiling_dates(found, week => weeks.monday_of(week))
    == ceiling_dates(expected, week => date_in(week, 0))
}

fn ceiling_dates(capped: Costing, monday_of: fn(Week) -> Date) -> List<(Text, List<Date>)> {
  capped.reached
    .map(found => (plain(found.person), found.weeks.map(monday_of)))
    .sorted_by(((person, _)) => person)
}

fn with_row(dated: DatedCharge, row: Rate, place: u8) -> Charge {
  var charge = dated.charge()
  charge.rates.insert(Int(place) % (charge.rates.size + 1), row)
  charge
}

// The weeks before the row are costed alone, and as the tax year 2026 if the row starts after that.
test "a row that's added to the file changes nothing for the weeks before it" (
  small_lines: List<SmallLine>,
  dated: DatedCharge,
  change: SmallChange,
  place: u8,
) {
  changed =
    samples.SmallCharge { ..dated.first, percent: change.percent, cents: change.cents }.charge()
  lines = small_lines.map(small => with_full_names(small))
  for week in 0..=9 {
    if dated.rows().any(given => given.0 == week) { continue }
    before: List<Charge> = [dated.charge()]
    after: List<Charge> = [with_row(dated, Rate { ..changed.rates[0], first_week: week }, place)]
    earlier = lines
      .filter(line => line.first_week < week)
      .map(line => row(Line { ..line, last_week: min(line.last_week, week - 1) }))
    expect amounts_and_weeks(cost_of_rows(earlier, after))
      == amounts_and_weeks(cost_of_rows(earlier, before))
    if week < 2 { continue }
    rows = lines.map(line => row(line))
    expect cost_of_rows(rows, after).by_charge.map(by_year => by_year.get(2026))
      == cost_of_rows(rows, before).by_charge.map(by_year => by_year.get(2026))
  }
}

// A costing without the copies of the charges, whose rows may differ.
fn amounts_and_weeks(capped: Costing) -> Costing {
  reached = capped.reached.map(found => costing.Reached {
    ..found,
    charge: Charge { ..found.charge, rates: [] },
  })

  Costing { ..capped, reached }
}

test "repeating the terms in force from any later week changes nothing in the report" (
  small_lines: List<SmallLine>,
  dated: DatedCharge,
  place: u8,
) {
  rows = small_lines.map(small => row(with_full_names(small)))
  before = dated.charge()
  expected = report_on_rows(rows, [before])
  var current = before.rates.first_where(rate => rate.first_week is none).map(rate => rate)
  for week in 0..=9 {
    if before.rates.first_where(rate => rate.first_week == week) is some(starting) {
      current = starting
    } else if current is some(rate) {
      expect report_on_rows(rows, [with_row(dated, Rate { ..rate, first_week: week }, place)])
        == expected
    }
  }
}
