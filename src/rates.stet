// The employer's charges, as the rates file gives them.
import csv
import time { Date }
import ./money { Amount, Money, Percent }
import ./names
import ./rules
import ./sheet { Invalid }
import ./weeks { Week }

pub type Limit = Money where it > 0

// What a charge costs from one week on, until its next rate starts.
pub data Rate {
  first_week: Week? = none,  // If there's none, it's in force from the beginning.
  percent: Percent,
  ceiling: Limit? = none,  // This limits the pay that's charged, and not the charge itself.
}

pub type Period = week | year | production

pub data Charge {
  name: Text,
  rates: List<Rate>,    // These may be in any order.
  per: Period? = none,  // How long a ceiling lasts, if the rates have one.
  includes_rentals: Bool,
  union: Text? = none,  // If there's one, only that union's lines are charged.
}

fn Rate.start(self) -> Int { @first_week else -1 }

// Returns none before the charge's earliest rate.
pub fn Charge.rate_in(self, week: Week) -> Rate? {
  claim result == rules.rate_in(@rates, week)

  var latest: Rate? = none
  for rate in @rates {
    if rate.start() > week or (latest is some(found) and found.start() >= rate.start()) { continue }
    latest = rate
  }

  latest
}

type Rentals = included | excluded

data Row {
  charge: Text,
  percent: Percent,
  ceiling: Amount?,
  per: Period?,
  rentals: Rentals,
  union: Text?,
  notes: Text?,  // This is only for whoever keeps the file.
  from: Date?,
}

Row is csv.Csv

fn Row.read_ceiling(self) -> Limit? {
  amount = @ceiling else {
    if @per is none { return none }
    fail Invalid { message: "per is given, but the ceiling is blank" }
  }

  // Some budgeting programs write 0 for no ceiling, and here it would mean no charge.
  if amount == 0 {
    fail Invalid { message: "the ceiling is 0: leave it blank if there's none" }
  }

  if @per is none {
    fail Invalid { message: "a ceiling needs per, which is week, year or production" }
  }

  amount
}

fn Row.read_first_week(self) -> Week? {
  weeks.week_of(try @from)
    else fail Invalid { message: "from: its week must fall in the years 0 to 9999" }
}

fn Row.read_rate(self) -> Rate {
  Rate { first_week: @read_first_week(), percent: @percent, ceiling: @read_ceiling() }
}

fn Row.read_union(self) -> Text? { names.key_unless_blank(@union else "") }

// Adds the rate from another of the charge's rows, which may differ only in percent and ceiling.
fn Charge.add_row(edit self, row: Row) {
  first_week = row.read_first_week()
  if @rates.any(rate => rate.first_week == first_week) {
    when: Text = first_week.map(week => " for the week of {weeks.monday_of(week)}") else ""
    fail Invalid { message: "{row.charge} is listed twice{when}" }
  }

  rate = row.read_rate()
  for (column, is_same) in [
    ("per", row.per == @per),
    ("rentals", (row.rentals is :included) == @includes_rentals),
    ("union", row.read_union() == @union),
  ] {
    if not is_same {
      fail Invalid { message: "{column}: must be the same in each row of {@name}" }
    }
  }

  @rates.push(rate)
}

// A charge takes its spelling and its place from its first row.
pub fn read(text: Str) -> List<Charge> {
  // If other columns were ignored, a misspelled union heading would put its charges on everyone.
  columns = sheet.Columns {
    optional: ["union", "notes", "from"],
    names: ["charge", "union"],
    amounts: ["ceiling"],
    allows_others: false,
  }

  var charges = Map<Text, Charge>()
  sheet.each_row<Row>(text, columns, row => {
    key = names.key_unless_blank(row.charge) else fail Invalid { message: "the charge has no name" }
    if edit charges.get(key) is some(charge) { return charge.add_row(row) }
    charges[key] = Charge {
      name: row.charge,
      rates: [row.read_rate()],
      per: row.per,
      includes_rentals: row.rentals is :included,
      union: row.read_union(),
    }
  })

  charges.values()
}
