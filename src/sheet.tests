// However a file was typed or exported, it has to mean what it looks like.
import ./budget { Line }
import ./rates { Charge }

const rates_rows: List<Text> = [
  "charge,percent,ceiling,per,rentals,union",
  "Pension,10,1500,week,excluded,",
  "Dues,2,,,excluded,Guild",
]

const budget_rows: List<Text> = [
  "person,department,job,kind,start,weeks,weekly_pay,union",
  "Ann,Art,Painter,wages,2027-03-01,2,1000,Guild",
  "Bo,Props,,rental,2027-03-08,1,50,",
]

fn read_both(rates_text: Str, budget_text: Str) -> (List<Charge>, List<Line>) {
  charges = rates.read(rates_text)
  (charges, budget.read(budget_text, charges))
}

fn read_plainly() -> (List<Charge>, List<Line>) {
  read_both(rates_rows.join("\n"), budget_rows.join("\n"))
}

fn chars_where(is_wanted: fn(Char) -> Bool) -> List<Char> {
  var chars = List<Char>()
  for code in 0..=0x10ffff {
    if Char.of(u32(code)) is some(char) and is_wanted(char) { chars.push(char) }
  }

  chars
}

const invisible = chars_where(char => unicode.is_default_ignorable(char))

// Puts the mark at one place in every heading.
fn with_marked_headings(rows: [Text], mark: Char, place: u8) -> Text {
  headings = rows[0].split(',').map(heading => {
    at = Int(place) % (heading.size + 1)
    "{heading[..at]}{mark}{heading[at..]}"
  })

  "{headings.join(",")}\n{rows[1..].join("\n")}"
}

test "no invisible character hides a column" (choice: u16, place: u8) {
  mark = invisible[Int(choice) % invisible.size]
  expect read_both(
    with_marked_headings(rates_rows, mark, place),
    with_marked_headings(budget_rows, mark, place),
  ) == read_plainly()
}
