// Two small files for tests to retype, and characters to retype them with.
import unicode
import ./budget { Line }
import ./rates { Charge }

pub const rates_rows: List<Text> = [
  "charge,percent,ceiling,per,rentals,union",
  "Pension,10,1500,week,excluded,",
  "Dues,2,,,excluded,Guild",
]

pub const budget_rows: List<Text> = [
  "person,department,job,kind,start,weeks,weekly_pay,union",
  "Ann,Art,Painter,wages,2027-03-01,2,1000,Guild",
  "Bo,Props,,rental,2027-03-08,1,50,",
]

pub fn read_both(rates_text: Str, budget_text: Str) -> (List<Charge>, List<Line>) {
  charges = rates.read(rates_text)
  (charges, budget.read(budget_text, charges))
}

pub fn quoted(cell: Str) -> Text { "\"{cell.replace("\"", "\"\"")}\"" }

pub fn chars_where(is_wanted: fn(Char) -> Bool) -> List<Char> {
  var chars = List<Char>()
  for code in 0..=0x10ffff {
    if Char.of(u32(code)) is some(char) and is_wanted(char) { chars.push(char) }
  }

  chars
}

pub const invisible = chars_where(char => unicode.is_default_ignorable(char))
