// The budget's lines of pay, as the budget file gives them.
import csv
import time { Date }
import ./money { Amount }
import ./names { Spellings }
import ./rates { Charge }
import ./sheet { Invalid }
import ./weeks { Week, week_count }

pub type Kind = wages | rental

// A line pays the same amount in each week from its first to its last.
pub data Line {
  person: Text,
  department: Text,
  job: Text,
  kind: Kind,
  first_week: Week,
  last_week: Week,
  weekly_pay: Amount,
  union: Text? = none,
} where first_week <= last_week

pub fn Line.weeks(self) -> Int { @last_week - @first_week + 1 }

pub fn Line.total_pay(self) -> Amount { @weekly_pay * @weeks() }

data Row {
  person: Text,
  department: Text,
  job: Text,
  kind: Kind,
  start: Date,
  weeks: Int,
  weekly_pay: Amount,
  union: Text?,
}

Row is csv.Csv

fn Row.read_weeks(self) -> (Week, Week) {
  if @weeks < 1 { fail Invalid { message: "weeks: must be at least 1" } }
  outside = Invalid { message: "its weeks must fall in the years 0 to 9999" }
  first = weeks.week_of(@start) else fail outside
  if @weeks > week_count - first { fail outside }
  (first, first + @weeks - 1)
}

// An unknown union is refused, since a misspelled one would escape its charges.
fn Row.read_union(self, charges: [Charge]) -> Text? {
  name = try @union
  key = try names.key_unless_blank(name)
  if charges.any(charge => charge.union == key) { return key }
  fail Invalid { message: "the rates have no charge for the union {name}" }
}

// Refuses a budget whose totals could overflow, so the code that adds them up needn't check.
pub fn read(text: Str, charges: [Charge]) -> List<Line> {
  // If the union column were missing or misspelled, a union's charges would fall on nobody.
  needs_union = charges.any(charge => charge.union is not none)
  columns = sheet.Columns {
    optional: if needs_union { [] } else { ["union"] },
    names: ["person", "department", "union"],
    amounts: ["weekly_pay"],
    allows_others: true,
  }

  // No charge is over 100%, so no total is more than all of the pay, once for each charge.
  var cents_left = Int.max_value() / max(charges.size, 1)
  var lines = List<Line>(), people = Spellings.new(), departments = Spellings.new()
  sheet.each_row<Row>(text, columns, row => {
    person = people.settle(row.person) else fail Invalid { message: "the person is blank" }
    department = departments.settle(row.department)
      else fail Invalid { message: "the department is blank" }

    (first_week, last_week) = row.read_weeks()
    if row.weekly_pay.units > cents_left / row.weeks {
      fail Invalid { message: "the pay is too large to add up" }
    }

    cents_left -= row.weekly_pay.units * row.weeks
    lines.push(Line {
      person,
      department,
      job: row.job,
      kind: row.kind,
      first_week,
      last_week,
      weekly_pay: row.weekly_pay,
      union: row.read_union(charges),
    })
  })

  lines
}
