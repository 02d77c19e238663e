// The employer's charges, as the rates file gives them.
import csv
import ./money { Amount, Money, Percent }
import ./rules
import ./sheet { Invalid }
import ./weeks { Week }

pub type Limit = Money where it > 0

// What a charge costs from one week on, until its next rate starts.
pub data Rate {
  first_week: Week? = none,  // If there's none, it's in force from the beginning.
  percent: Percent,
  ceiling: Limit? = none,  // This limits the pay that's charged, and not the charge itself.
}

pub type Period = week | production

pub data Charge {
  name: Text,
  rates: List<Rate>,    // These may be in any order.
  per: Period? = none,  // How long a ceiling lasts, if the rates have one.
  includes_rentals: Bool,
  union: Text? = none,  // If there's one, only that union's lines are charged.
}

fn Rate.start(self) -> Int { @first_week else -1 }

// Returns none before the charge's earliest rate.
pub fn Charge.rate_in(self, week: Week) -> Rate? {
  claim result == rules.rate_in(@rates, week)

  var latest: Rate? = none
  for at, rate in @rates {
    invariant latest == rules.rate_in(@rates[..at], week)

    if rate.start() > week or (latest is some(found) and found.start() >= rate.start()) { continue }
    latest = rate
  }

  latest
}

type Rentals = included | excluded

data Row {
  charge: Text,
  percent: Percent,
  ceiling: Amount?,
  per: Period?,
  rentals: Rentals,
  union: Text?,
  notes: Text?,  // This is only for whoever keeps the file.
}

Row is csv.Csv

fn Row.read_ceiling(self) -> Limit? {
  amount = @ceiling else {
    if @per is none { return none }
    fail Invalid { message: "per is given, but the ceiling is blank" }
  }

  // Some budgeting programs write 0 for no ceiling, and here it would mean no charge.
  if amount == 0 {
    fail Invalid { message: "the ceiling is 0: leave it blank if there's none" }
  }

  if @per is none {
    fail Invalid { message: "a ceiling needs per, which is week or production" }
  }

  amount
}

pub fn read(text: Str) -> List<Charge> {
  // If other columns were ignored, a misspelled union heading would put its charges on everyone.
  columns = sheet.Columns {
    optional: ["union", "notes"],
    amounts: ["ceiling"],
    allows_others: false,
  }

  var charges = List<Charge>(), names = Set<Text>()
  sheet.each_row<Row>(text, columns, row => {
    key = sheet.key_unless_blank(row.charge) else fail Invalid { message: "the charge has no name" }
    if not names.add(key) { fail Invalid { message: "{row.charge} is listed twice" } }
    charges.push(Charge {
      name: row.charge,
      rates: [Rate { percent: row.percent, ceiling: row.read_ceiling() }],
      per: row.per,
      includes_rentals: row.rentals is :included,
      union: sheet.key_unless_blank(row.union else ""),
    })
  })

  charges
}
