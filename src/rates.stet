// The employer's charges, as the rates file gives them.
import csv
import ./money { Amount, Money, Percent }
import ./sheet { Invalid }

// A ceiling limits the pay that's charged, and not the charge itself.
pub type Ceiling = unlimited | weekly(Limit) | production(Limit)
pub type Limit = Money where it > 0

pub data Charge {
  name: Text,
  percent: Percent,
  ceiling: Ceiling,
  includes_rentals: Bool,
  union: Text? = none,  // If there's one, only that union's lines are charged.
}

type Period = week | production
type Rentals = included | excluded

data Row {
  charge: Text,
  percent: Percent,
  ceiling: Amount?,
  per: Period?,
  rentals: Rentals,
  union: Text?,
  notes: Text?,  // This is only for whoever keeps the file.
}

Row is csv.Csv

fn Row.read_ceiling(self) -> Ceiling {
  amount = @ceiling else {
    if @per is none { return :unlimited }
    fail Invalid { message: "per is given, but the ceiling is blank" }
  }

  // Some budgeting programs write 0 for no ceiling, and here it would mean no charge.
  if amount == 0 {
    fail Invalid { message: "the ceiling is 0: leave it blank if there's none" }
  }

  match @per {
    some(:week) => :weekly(amount)
    some(:production) => :production(amount)
    none => fail Invalid { message: "a ceiling needs per, which is week or production" }
  }
}

pub fn read(text: Str) -> List<Charge> {
  // If other columns were ignored, a misspelled union heading would put its charges on everyone.
  columns = sheet.Columns {
    optional: ["union", "notes"],
    amounts: ["ceiling"],
    allows_others: false,
  }

  var charges = List<Charge>(), names = Set<Text>()
  sheet.each_row<Row>(text, columns, row => {
    key = sheet.key_unless_blank(row.charge) else fail Invalid { message: "the charge has no name" }
    if not names.add(key) { fail Invalid { message: "{row.charge} is listed twice" } }
    charges.push(Charge {
      name: row.charge,
      percent: row.percent,
      ceiling: row.read_ceiling(),
      includes_rentals: row.rentals is :included,
      union: sheet.key_unless_blank(row.union else ""),
    })
  })

  charges
}
