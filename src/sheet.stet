// Reads a CSV file whose first row names its columns.
import csv
import ./names

// What's wrong with a file, in words for whoever keeps it.
pub data Invalid { message: Text }

fn on_line(line: Int, message: Str) -> Invalid { Invalid { message: "line {line}: {message}" } }

fn split_row(line: Int) -> Invalid {
  on_line(line, "a cell has a line break in it: a stray quotation mark may be the cause")
}

// A row as it was typed, before its cells are matched with the headings.
data RawRow { first_line: Int, cells: [Text], is_empty: Bool }

// Refuses a row that isn't on one line, since its quotation marks may have swallowed other rows.
// An empty row can't have swallowed any, so it may have line breaks.
fn each_unsplit_row(text: Str, handle: fn(RawRow)) {
  var reader = csv.reader(text, ',')
  {
    while reader.next() {
      is_empty = reader.row.all(cell => names.is_blank(cell))
      if not is_empty and reader.row.any(cell => cell.has('\n') or cell.has('\r')) {
        fail split_row(reader.line)
      }

      handle(RawRow { first_line: reader.line, cells: reader.row, is_empty })
    }
  } catch csv.ParseError(bad) {
    // A stray quotation mark runs on to the next quoted cell, which isn't the one to blame.
    if bad.line > reader.line { fail split_row(reader.line) }
    fail bad
  }
}

// A reader skips blank lines wherever they are, but still counts them.
fn erase_row(edit lines: [Text], row: RawRow) {
  last_line = row.first_line + row.cells.sum(cell => cell.count("\n"))
  for number in row.first_line..=last_line { lines[number - 1] = "" }
}

// A reader lets two columns share a heading only if it's empty, and not if it just looks blank.
fn erase_blank_headings(edit lines: [Text], headings: RawRow) {
  var line = ""
  kept: List<Text> = headings.cells.map(cell => if names.is_blank(cell) { "" } else { cell })
  csv.add_exact_row(edit line, kept, ',', :lf)
  lines[headings.first_line - 1] = line.trim_suffix("\n")
}

// Erases the rows and headings that only look blank. Every line keeps its number.
fn with_blanks_erased(text: Str) -> Text {
  var lines = text.split('\n').map(line => Text(line)), has_headings = false
  each_unsplit_row(text, row => {
    if row.is_empty {
      erase_row(edit lines, row)
    } else if not has_headings {
      erase_blank_headings(edit lines, row)
      has_headings = true
    }
  })

  lines.join("\n")
}

// What a file's columns have to be, beyond what its row's type says.
pub data Columns {
  optional: List<Str>,
  names: List<Str>,     // These have to be blank, or have a letter or digit.
  amounts: List<Str>,   // These may have at most two digits after the point.
  allows_others: Bool,  // A column with a blank heading is always allowed.
}

fn check_headings(headings: [Text], known: [Text], columns: Columns) {
  keys = headings.map(heading => names.key_of(heading))
  for column in known {
    if columns.optional.has(column) { continue }
    if not keys.has(column) { fail Invalid { message: "there's no {column} column" } }
  }

  if columns.allows_others { return }
  for at, key in keys {
    if key.is_empty() or known.has(key) { continue }
    fail Invalid { message: "the heading \"{headings[at]}\" isn't one of {known.join(", ")}" }
  }
}

const digit_set = ascii_set("0123456789")

// Decoding drops extra zeros, so only the text can tell 7.000, which may be seven thousand, from 7.
fn has_extra_digits(amount: Str) -> Bool {
  (_, some(fraction)) = amount.cut('.') else return false
  fraction.bytes.skip(0, digit_set) > 2
}

// Passes each row to `handle`, and adds the line's number to any failure. Empty rows are ignored,
// since a spreadsheet often has them.
pub fn each_row<T: csv.Csv + Owned>(text: Str, columns: Columns, handle: fn(T) fails Invalid)
    fails Invalid {
  {
    cleared = with_blanks_erased(text)
    var reader = csv.named_reader(cleared, ',')
    check_headings(reader.names, csv.column_names<T>(), columns)
    reader.rename_columns(name => names.key_of(name))

    while reader.next() {
      row = reader.decode<T>(csv.RecordOptions {
        trim_cells: true,
        allow_missing: columns.optional,
      })

      for column in columns.names {
        if reader.get(column) is some(name) and names.is_only_marks(name) {
          fail on_line(reader.line, "{column}: has no letter or digit: write out the name")
        }
      }

      for column in columns.amounts {
        if reader.get(column) is some(amount) and has_extra_digits(amount) {
          reason = "has more than two digits after the point: write seven thousand as 7000"
          fail on_line(reader.line, "{column}: {reason}")
        }
      }

      handle(row) catch e { fail on_line(reader.line, e.message) }
    }
  } catch e {
    fail match e {
      Invalid(invalid) => invalid
      csv.ParseError(bad) => on_line(bad.line, "{bad.kind.message()}")
      csv.RecordError(bad) => {
        hint = if bad.hint.is_empty() { "" } else { " ({bad.hint})" }
        on_line(bad.line, "{bad.column}: {bad.message}{hint}")
      }
    }
  }
}
