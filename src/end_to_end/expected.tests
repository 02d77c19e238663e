// Writes out the whole report that a test expects, from figures that the test gives just once. It
// adds the totals and the Results itself, and shares no code with the program.
import server/scenarios { CommandResult }

pub type Figure = Decimal(2)

// A department or a person. `flat` and `old` are the estimates, and a person has no flat one.
pub data Row {
  name: Text,
  wages: Figure,
  rentals: Figure = 0,
  charges: Figure,
  flat: Figure = 0,
  old: Figure,
}

// Someone who's alone in the budget has the whole film's figures.
pub type People = only(Text) | several(List<Row>)

pub data ByCharge { years: List<Int>, rows: List<(Text, List<Figure>)> }

pub data Report {
  flat_percent: Text = "20",
  is_whole: Bool = false,
  departments: List<Row>,
  people: People,
  by_charge: ByCharge? = none,
  ceilings: List<List<Text>> = [],  // Each is a person, a charge, a ceiling and its weeks.
  unused: List<Text> = [],
}

// `sides` has an L or an R for each column, which is the side that its cells line up on.
fn laid_out(title: Str, sides: Str, rows: [List<Text>]) -> Text {
  var text = "{title}\n"
  for row in rows {
    var line = ""
    for at, cell in row {
      width = rows.map(other => other[at].char_count()).max() else panic("there's a row")
      gap = " ".repeat(width - cell.char_count())
      line.add(if sides[at] == 'L' { "{cell}{gap}  " } else { "{gap}{cell}  " })
    }

    text.add("{line.trim_end()}\n")
  }

  text
}

fn Report.cell(self, figure: Figure) -> Text {
  text = figure.text().with_commas()
  if @is_whole { text.trim_suffix(".00") } else { text }
}

fn Report.outcome(self, excess: Figure) -> Text {
  if excess == 0 { return "exact" }
  "{if excess > 0 { "over" } else { "under" }}charged by {@cell(excess.abs())}"
}

fn added_up(name: Str, rows: [Row]) -> Row {
  Row {
    name,
    wages: rows.sum(row => row.wages),
    rentals: rows.sum(row => row.rentals),
    charges: rows.sum(row => row.charges),
    flat: rows.sum(row => row.flat),
    old: rows.sum(row => row.old),
  }
}

fn Report.comparison(
  self,
  title: Str,
  heading: Str,
  rows: [Row],
  estimate: fn(Row) -> Figure,
) -> Text {
  var cells: List<List<Text>> = [[heading, "Wages", "Rentals", "Charges", "Estimate", "Result"]]
  for row in rows + [added_up("Film total", rows)] {
    figures = [row.wages, row.rentals, row.charges, estimate(row)].map(figure => @cell(figure))
    cells.push([row.name] + figures + [@outcome(estimate(row) - row.charges)])
  }

  laid_out(title, "LRRRRL", cells)
}

fn Report.table_by_charge(self, given: ByCharge) -> Text {
  totals = List.filled_by(given.years.size, at => given.rows.sum(row => row.1[at]))
  var cells: List<List<Text>> = [["Charge"] + given.years.map(year => "{year}") + ["Total"]]
  for (name, figures) in given.rows + [("Film total", totals)] {
    cells.push([name] + (figures + [figures.sum()]).map(figure => @cell(figure)))
  }

  laid_out("Charges, by tax year", "L" + "R".repeat(given.years.size + 1), cells)
}

// The outcome of a run that prints this report, and nothing else.
pub fn printed(report: Report) -> CommandResult {
  people: List<Row> = match report.people {
    :only(name) => [added_up(name, report.departments)]
    :several(rows) => rows
  }

  against_flat = "Departments, against the flat {report.flat_percent}% of wages"
  against_old = "Departments, against the old function"
  var sections: List<Text> = [
    report.comparison(against_flat, "Department", report.departments, row => row.flat),
    report.comparison(against_old, "Department", report.departments, row => row.old),
    report.comparison("People, against the old function", "Person", people, row => row.old),
  ]

  if report.by_charge is some(given) { sections.push(report.table_by_charge(given)) }
  if report.ceilings.is_empty() {
    sections.push("Nobody reaches a ceiling.\n")
  } else {
    headings: List<Text> = ["Person", "Charge", "Ceiling", "Reached in the week of"]
    sections.push(laid_out("Ceilings reached", "LLRL", [headings] + report.ceilings))
  }

  if not report.unused.is_empty() {
    sections.push(laid_out("Charges that apply to no line", "L", report.unused.map(name => [name])))
  }

  CommandResult { stdout: sections.join("\n") }
}
