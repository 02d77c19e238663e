// The figures in the table of what's owed under each charge, in each tax year.
import ./budget { Line }
import ./costing { Costing }
import ./lemmas
import ./money { Money }
import ./names
import ./rates { Charge }
import ./rules
import ./tax_years { YearStart, year_of }
import ./whole_units

pub data Row { name: Text, by_year: List<Money>, total: Money }

pub spec fn Row.adds_up(self, years: [Int]) -> Bool {
  @by_year.size == years.size and @by_year.sum(amount => amount.units) == @total.units
}

pub type Table {
  pub readonly years: List<Int>,
  pub readonly rows: List<Row>,
  pub readonly total_row: Row,
}
  // Every row adds up across.
  claim @total_row.adds_up(@years) and every row in @rows { row.adds_up(@years) }

  // Every column adds up to the total row's figure.
  claim every at, amount in @total_row.by_year {
    @rows.sum(row => (row.by_year.get(at) else 0).units) == amount.units
  }

  claim @rows.sum(row => row.total.units) == @total_row.total.units

  // No charge can be taken for the total.
  claim every row in @rows { names.key_of(row.name) != names.key_of(@total_row.name) }

fn added_up(years: [Int], rows: [Row]) -> Table {
  proved require every row in rows { row.adds_up(years) }
  claim result.years == years and result.rows == rows

  total_row = Row {
    name: names.for_total_row(rows.map(row => row.name)),
    by_year: List.filled_by(years.size, at => rows.sum(row => row.by_year[at])),
    total: rows.sum(row => row.total),
  }

  proof sum_by_rows_or_columns(
    rows,
    range_list(0, years.size),
    (row, at) => (row.by_year.get(at) else 0).units,
    row => row.total.units,
    at => (total_row.by_year.get(at) else 0).units,
  )
  Table { years, rows, total_row }
}

pub spec fn Row.is_whole(self) -> Bool {
  rules.is_whole(@total.units) and every amount in @by_year { rules.is_whole(amount.units) }
}

spec fn Row.rounds(self, exact: Row) -> Bool {
  @name == exact.name
    and @by_year.size == exact.by_year.size
    and (every at, amount in @by_year { rules.is_rounded(amount, exact.by_year[at]) })
    and rules.is_rounded(@total, exact.total)
}

fn Row.check_rounding(self, exact: Row) {
  proved require @by_year.size == exact.by_year.size
  claim @rounds(exact)

  if @name != exact.name or not whole_units.is_next_to(@total, exact.total) {
    panic("a rounded row has its own name and total")
  }

  for at, amount in @by_year {
    if not whole_units.is_next_to(amount, exact.by_year[at]) { panic("no amount moves by a unit") }
  }
}

// Nothing is proved about the search for a rounding, so its answer is checked.
pub fn Table.in_whole_units(self) -> Table {
  claim result.years == @years and result.rows.size == @rows.size
  claim every at, row in result.rows { row.rounds(@rows[at]) and row.is_whole() }
  claim result.total_row.rounds(@total_row) and result.total_row.is_whole()
  claim result.total_row.total.units == rules.nearest_unit(@total_row.total.units)

  cells = whole_units.grid(@rows.map(row => row.by_year), @years.size)
  rows = List.filled_by(@rows.size, at => {
    Row { name: @rows[at].name, by_year: cells[at], total: cells[at].sum() }
  })

  rounded = added_up(@years, rows)
  for at, row in rounded.rows { row.check_rounding(@rows[at]) }
  rounded.total_row.check_rounding(@total_row)
  if rounded.total_row.total != whole_units.nearest(@total_row.total) {
    panic("the total is the departments' total")
  }

  rounded
}

fn years_worked(lines: [Line], year_start: YearStart) -> List<Int> {
  claim every year: Int {
    result.has(year) == lines.any(line => rules.has_a_week_in(year, line, year_start))
  }

  claim result.is_sorted() and result.all_distinct(year => year)

  var years = Set<Int>()
  for at, line in lines {
    invariant every year: Int {
      years.has(year) == lines[..at].any(done => rules.has_a_week_in(year, done, year_start))
    }

    spec earlier = years
    for week in line.first_week..line.last_week + 1 {
      invariant every year: Int {
        years.has(year)
          == (earlier.has(year)
            or any done in line.first_week..week { rules.tax_year(done, year_start) == year })
      }

      _ = years.add(year_of(week, year_start))
    }
  }

  years.keys().sorted()
}

fn row_for(name: Str, owed: Map<Int, Money>, years: [Int]) -> Row {
  proved require years.all_distinct(year => year) and every year, _ in owed { years.has(year) }
  claim result.name == name and result.adds_up(years) and result.total.units == rules.cents_in(owed)
  claim every at, year in years { result.by_year[at].units == rules.cents_for(year, owed) }

  proof lemmas.lookups_add_up(years, year => year, owed)
  by_year = years.map(year => owed.get(year) else 0)  // A year is left out if nothing is owed.
  Row { name, by_year, total: by_year.sum() }
}

pub fn tabulate(lines: [Line], charges: [Charge], capped: Costing, year_start: YearStart) -> Table {
  proved require capped.by_charge.size == charges.size
  proved require capped.is_balanced() and capped.has_only_years_in(lines, year_start)

  // There's a column for each tax year in which a line has a week, earliest first.
  claim every year: Int {
    result.years.has(year) == lines.any(line => rules.has_a_week_in(year, line, year_start))
  }

  claim result.years.is_sorted() and result.years.all_distinct(year => year)

  // There's a row for each charge, in order, with its own amounts.
  claim result.rows.size == charges.size
  claim every at, row in result.rows {
    row.name == charges[at].name and every column, year in result.years {
      row.by_year[column].units == rules.cents_for(year, capped.by_charge[at])
    }
  }

  claim result.total_row.total == capped.total

  years = years_worked(lines, year_start)
  rows = List.filled_by(charges.size, at => row_for(charges[at].name, capped.by_charge[at], years))
  added_up(years, rows)
}
