// However a file was typed or exported, it has to mean what it looks like.
import ./budget { Line }
import ./money { Money }
import ./rates { Charge }
import ./sample_text { budget_rows, invisible, quoted, rates_rows, read_both }

fn read_plainly() -> (List<Charge>, List<Line>) {
  read_both(rates_rows.join("\n"), budget_rows.join("\n"))
}

// Puts the mark at one place in every heading.
fn with_marked_headings(rows: [Text], mark: Char, place: u8) -> Text {
  headings = rows[0].split(',').map(heading => {
    at = Int(place) % (heading.size + 1)
    "{heading[..at]}{mark}{heading[at..]}"
  })

  "{headings.join(",")}\n{rows[1..].join("\n")}"
}

test "no invisible character hides a column" (choice: u16, place: u8) {
  mark = invisible[Int(choice) % invisible.size]
  expect read_both(
    with_marked_headings(rates_rows, mark, place),
    with_marked_headings(budget_rows, mark, place),
  ) == read_plainly()
}

type Slip =
  | unchanged
  | dropped(u8)
  | doubled(u8)
  | added(u8, Char)
  | replaced(u8, Char)
  | other_word(Text)

fn union_heading(slip: Slip) -> Text {
  var chars = "union".char_list()
  match slip {
    :unchanged => {}
    :dropped(at) => _ = chars.remove(at % 5)
    :doubled(at) => chars.insert(at % 5, chars[at % 5])
    :added(at, char) => chars.insert(at % 6, char)
    :replaced(at, char) => chars[at % 5] = char
    :other_word(word) => return "Guild{word}"
  }

  chars.map(char => "{char}").join("")
}

fn with_union_heading(rows: [Text], heading: Str) -> Text {
  rows.join("\n").replace("union", quoted(heading))
}

// Charges and lines are the same only if each has the same union, so nobody's charges can differ.
test "however the union headings are misspelled, the files are refused or mean the same" (
  in_rates: Slip,
  in_budget: Slip,
) {
  found = read_both(
    with_union_heading(rates_rows, union_heading(in_rates)),
    with_union_heading(budget_rows, union_heading(in_budget)),
  ) catch _ {
    expect in_rates != :unchanged or in_budget != :unchanged
    return
  }

  expect found == read_plainly()
}

table Blank     | typed: Str {
  nothing       | ""
  spaces        | " \t"
  no_break      | "\u{a0}"
  invisible     | "\u{200e}"
  quoted        | "\"\""
  quoted_return | "\"\n\""
}

data EmptyRow { place: u8, cells: List<Blank> }

fn with_empty_rows(rows: [Text], empty_rows: [EmptyRow], ending: Str) -> Text {
  var all_rows = copy rows
  for empty in empty_rows {
    typed = empty.cells.map(cell => cell.typed).join(",")
    all_rows.insert(Int(empty.place) % (all_rows.size + 1), typed)
  }

  all_rows.join(ending)
}

test "empty rows of any width, anywhere, change nothing but the line numbers" (
  empty_rows: List<EmptyRow>,
) {
  ending = each("\n", "\r\n")
  rates_text = with_empty_rows(rates_rows, empty_rows, ending)
  expect read_both(rates_text, with_empty_rows(budget_rows, empty_rows, ending)) == read_plainly()

  // A row with anything in it is still refused if it's short, long or wrong.
  mistake: Text = each("Cy", "Cy,Art,,wages,2027-03-01,1,2,500,", "Cy,,,,,,,")
  budget_text = with_empty_rows(budget_rows + [mistake], empty_rows, ending)
  line_number = budget_text.cut_text("Cy").0.count("\n") + 1
  _ = read_both(rates_text, budget_text) catch e {
    expect e.message.starts_with("line {line_number}: ")
    return
  }

  panic("the mistake was accepted")
}

// A heading with a line break in it is refused, however blank it looks.
type BlankHeading = Blank where it is not :quoted_return

data BlankColumn { place: u8, heading: BlankHeading, is_filled: Bool }

fn with_blank_columns(rows: [Text], columns: [BlankColumn]) -> List<Text> {
  List.filled_by(rows.size, at => {
    var cells = rows[at].split(',').map(cell => Text(cell))
    for column in columns {
      cell = if at == 0 { column.heading.typed } else if column.is_filled { "?" } else { "" }
      cells.insert(Int(column.place) % (cells.size + 1), cell)
    }

    cells.join(",")
  })
}

test "any number of columns with blank headings change nothing, and hide no repeated heading" (
  columns: List<BlankColumn>,
  empty_rows: List<EmptyRow>,
) {
  ending = each("\n", "\r\n")
  mark = each("", "\u{feff}")
  rates_text = mark + with_empty_rows(with_blank_columns(rates_rows, columns), empty_rows, ending)
  budget_text = mark + with_empty_rows(with_blank_columns(budget_rows, columns), empty_rows, ending)
  expect read_both(rates_text, budget_text) == read_plainly()

  line_number = budget_text.cut_text("person").0.count("\n") + 1
  repeated = each("job", " JOB", "other,other")
  expect read_both(rates_text, budget_text.replace("union", "union,{repeated}")) fails Invalid {
    message: "line {line_number}: two columns have the same name",
  }
}

table Remark   | typed: Str         | is_on_one_line: Bool {
  empty        | ""                 | true
  word         | "checked"          | true
  with_comma   | "\"Operator, B\""  | true
  with_quotes  | "\"a 5\"\" lens\"" | true
  ditto        | "\""               | false
  spaced_ditto | "\" "              | false
  two_lines    | "\"one\ntwo\""     | false
  with_return  | "\"one\rtwo\""     | false
}

type SomeRemarks = List<Remark> where it.size > 0

// Writes a file with a column of remarks in it. The first remark is that column's heading.
fn with_remarks(headings: Str, rows: [Text], remarks: [Remark], place: u8, ending: Str) -> Text {
  var text = ""
  for at, remark in remarks {
    var cells = (if at == 0 { headings } else { rows[at - 1] }).split(',').map(cell => Text(cell))
    cells.insert(Int(place) % (cells.size + 1), remark.typed)
    text.add(cells.join(",") + ending)
  }

  text
}

// The file has to be refused at the first row that runs past its line, and otherwise accepted.
fn expect_first_split_row(message: Str, remarks: [Remark]) {
  at = remarks.find_where(remark => not remark.is_on_one_line) else panic("refused: {message}")
  is_never_closed = remarks[at..].sum(remark => remark.typed.count("\"")) == 1
  split_row = "a cell has a line break in it: a stray quotation mark may be the cause"
  reason = if is_never_closed { "a quote isn't closed" } else { split_row }
  expect message == "line {at + 1}: {reason}"
}

test "each line of a budget is counted for its own person, or the first split row is refused" (
  remarks: SomeRemarks,
  place: u8,
) {
  pay = List.filled_by(remarks.size - 1, at => ("P{at}", at + 1))
  rows = pay.map(((person, cents)) => "{person},Art,,wages,2027-03-01,1,{Money.units(cents)},")
  text = with_remarks(budget_rows[0], rows, remarks, place, each("\n", "\r\n"))
  lines = budget.read(text, []) catch e { return expect_first_split_row(e.message, remarks) }
  expect lines.map(line => (line.person, line.weekly_pay.units)) == pay
  expect remarks.all(remark => remark.is_on_one_line)
}

test "each line of the rates is a charge, or the first split row is refused" (
  notes: List<Remark>,
  place: u8,
) {
  names = List.filled_by(notes.size, at => "Charge {at}")
  remarks: List<Remark> = [:empty] + notes
  rows = names.map(name => "{name},1,,,included,")
  text = with_remarks(rates_rows[0], rows, remarks, place, each("\n", "\r\n"))
  charges = rates.read(text) catch e { return expect_first_split_row(e.message, remarks) }
  expect charges.map(charge => charge.name) == names
  expect remarks.all(remark => remark.is_on_one_line)
}

test "a misplaced quotation mark is reported where its row begins, below any empty rows" {
  (job, reason) = each(
    ("5\" lens", "an unquoted cell contains a quote"),
    ("\"B\" camera", "there's text after a cell's closing quote"),
    ("\"", "a cell has a line break in it: a stray quotation mark may be the cause"),
  )

  above = each("\n\n", ",,\r\n\r\n", "\"\n\"\n")
  rows = "{above}Ann,Art,{job},wages,2027-03-01,1,1,\nBo,Art,\"Grip, key\",wages,2027-03-01,1,1,"
  expect budget.read("{budget_rows[0]}\n{rows}", []) fails Invalid { message: "line 4: {reason}" }
}

// Extra zeros are the likeliest way to get a wrong amount accepted, so they're drawn often.
type Digit = Int where 0 <= it <= 9
type Digits = List<Digit> where it.size <= 3
type Zeros = Int where 0 <= it <= 4

table Dressing | before: Str | after: Str {
  bare         | ""          | ""
  signed       | "+"         | ""
  padded       | " "         | "\t"
  quoted       | "\""        | "\""
  exponent     | ""          | "e-0"
}

test "an amount is read as written with up to two digits after the point, and refused with more" (
  whole: u16,
  digits: Digits,
  zeros: Zeros,
  dressing: Dressing,
) {
  fraction = digits.map(digit => "{digit}").join("") + "0".repeat(zeros)
  typed = "{dressing.before}{Int(whole) + 1}.{fraction}{dressing.after}"
  is_ceiling = each(true, false)
  (ceiling, pay) = if is_ceiling { (typed, "1") } else { ("1", typed) }
  (charges, lines) = read_both(
    "{rates_rows[0]}\nPension,6.2000,{ceiling},{each("week", "production")},excluded,",
    "{budget_rows[0]}\nAnn,Art,2.500,wages,2027-03-01,1,{pay},",
  ) catch e {
    expect fraction.size > 2
    expect e.message.starts_with(
      if is_ceiling { "line 2: ceiling: " } else { "line 2: weekly_pay: " }
    )
    return
  }

  expect fraction.size <= 2
  limit = charges[0].rates[0].ceiling else panic("there's a ceiling")
  found: Money = if is_ceiling { limit } else { lines[0].weekly_pay }
  expect "{found}" == "{Int(whole) + 1}.{fraction.pad_end(2, '0')}"
}

test "a job, a note or an ignored column needs no letter or digit" {
  sign = quoted(each("\"", "\u{3003}", "-", "?"))
  (charges, lines) = read_both(
    "{rates_rows[0]},notes,\nPension,10,,,excluded,,{sign},{sign}",
    "{budget_rows[0]},charge\nAnn,Art,{sign},wages,2027-03-01,1,1,,{sign}",
  )

  expect charges.size == 1 and lines.size == 1
}
