// Reads a CSV file whose first row names its columns.
import csv
import unicode

// What's wrong with a file, in words for whoever keeps it.
pub data Invalid { message: Text }

fn on_line(line: Int, message: Str) -> Invalid { Invalid { message: "line {line}: {message}" } }

fn split_row(line: Int) -> Invalid {
  on_line(line, "a cell has a line break in it: a stray quotation mark may be the cause")
}

// A reader lets two columns share a heading only if it's empty, and not if it just looks blank.
fn heading_line(headings: [Text]) -> Text {
  var line = ""
  emptied: List<Text> =
    headings.map(heading => if key_unless_blank(heading) is none { "" } else { heading })
  csv.add_exact_row(edit line, emptied, ',', :lf)
  line.trim_suffix("\n")
}

// Refuses a row that isn't on one line, since its quotation marks may have swallowed other rows.
// Makes each empty row blank lines, which a reader skips wherever they are, but still counts.
// Empties each heading that looks blank.
fn tidied(text: Str) -> Text {
  var lines = text.split('\n').map(line => Text(line)), reader = csv.reader(text, ',')
  var has_headings = false
  {
    while reader.next() {
      if reader.row.all(cell => key_unless_blank(cell) is none) {
        line_breaks = reader.row.sum(cell => cell.count("\n"))
        for number in reader.line..=reader.line + line_breaks { lines[number - 1] = "" }
      } else if reader.row.any(cell => cell.has('\n') or cell.has('\r')) {
        fail split_row(reader.line)
      } else if not has_headings {
        lines[reader.line - 1] = heading_line(reader.row)
        has_headings = true
      }
    }
  } catch csv.ParseError(bad) {
    // A stray quotation mark runs on to the next quoted cell, which isn't the one to blame.
    if bad.line > reader.line { fail split_row(reader.line) }
    fail bad
  }

  lines.join("\n")
}

// What a file's columns have to be, beyond what its row's type says.
pub data Columns {
  optional: List<Str>,
  names: List<Str>,     // These have to be blank, or have a letter or digit.
  amounts: List<Str>,   // These may have at most two digits after the point.
  allows_others: Bool,  // A column with a blank heading is always allowed.
}

fn check_headings(headings: [Text], known: [Text], columns: Columns) {
  keys = headings.map(heading => key_of(heading))
  for column in known {
    if columns.optional.has(column) { continue }
    if not keys.has(column) { fail Invalid { message: "there's no {column} column" } }
  }

  if columns.allows_others { return }
  for at, key in keys {
    if key.is_empty() or known.has(key) { continue }
    fail Invalid { message: "the heading \"{headings[at]}\" isn't one of {known.join(", ")}" }
  }
}

const digit_set = ascii_set("0123456789")

// Decoding drops extra zeros, so only the text can tell 7.000, which may be seven thousand, from 7.
fn has_extra_digits(amount: Str) -> Bool {
  (_, some(fraction)) = amount.cut('.') else return false
  fraction.bytes.skip(0, digit_set) > 2
}

fn is_letter_or_digit(char: Char) -> Bool {
  // Unicode classes these apostrophes as letters, and a few invisible characters too.
  if char is '\u{2bb}' | '\u{2bc}' | '\u{2ee}' | '\u{7f4}' | '\u{7f5}' or is_unseen(char) {
    return false
  }

  unicode.is_letter(char)
    or unicode.category(char) is :decimal_number | :letter_number | :other_number
}

// A ditto mark, a dash or a question mark stands in for a name, and doesn't say which.
fn is_only_marks(name: Str) -> Bool {
  not name.chars.any(is_letter_or_digit) and key_unless_blank(name) is not none
}

// Passes each row to `handle`, and adds the line's number to any failure. Empty rows are ignored,
// since a spreadsheet often has them.
pub fn each_row<T: csv.Csv + Owned>(text: Str, columns: Columns, handle: fn(T) fails Invalid)
    fails Invalid {
  {
    cleared = tidied(text)
    var reader = csv.named_reader(cleared, ',')
    check_headings(reader.names, csv.column_names<T>(), columns)
    reader.rename_columns(name => key_of(name))

    while reader.next() {
      row = reader.decode<T>(csv.RecordOptions {
        trim_cells: true,
        allow_missing: columns.optional,
      })

      for column in columns.names {
        if reader.get(column) is some(name) and is_only_marks(name) {
          fail on_line(reader.line, "{column}: has no letter or digit: write out the name")
        }
      }

      for column in columns.amounts {
        if reader.get(column) is some(amount) and has_extra_digits(amount) {
          reason = "has more than two digits after the point: write seven thousand as 7000"
          fail on_line(reader.line, "{column}: {reason}")
        }
      }

      handle(row) catch e { fail on_line(reader.line, e.message) }
    }
  } catch e {
    fail match e {
      Invalid(invalid) => invalid
      csv.ParseError(bad) => on_line(bad.line, "{bad.kind.message()}")
      csv.RecordError(bad) => {
        hint = if bad.hint.is_empty() { "" } else { " ({bad.hint})" }
        on_line(bad.line, "{bad.column}: {bad.message}{hint}")
      }
    }
  }
}

fn single_spaced(typed: Str) -> Text { unicode.words(typed).join(" ") }

fn is_unseen(char: Char) -> Bool {
  unicode.is_default_ignorable(char)
    or (unicode.category(char) is :control | :format and not char.is_space())
}

// Keyboards and word processors differ in which dash or apostrophe they give.
fn plain_form(char: Char) -> Char {
  match unicode.category(char) {
    :dash_punctuation => '-'
    :initial_punctuation | :final_punctuation => '\''
    else => match char {
      '\u{2212}' => '-'
      '\u{2800}' => ' '

      // These are the other marks that Unicode names an apostrophe or a quotation mark.
      '"' | '\u{55a}' | '\u{201a}' | '\u{201e}' | '\u{2e42}' | '\u{ff02}' | '\u{ff07}' => '\''
      '\u{275b}'..='\u{2760}' | '\u{276e}' | '\u{276f}' => '\''
      '\u{301d}'..='\u{301f}' | '\u{1f676}'..='\u{1f678}' => '\''

      // These are typed for one: accents, two letters, primes, and Hebrew's geresh and gershayim.
      '`' | '\u{b4}' | '\u{2bb}' | '\u{2bc}' => '\''
      '\u{2032}' | '\u{2033}' | '\u{5f3}' | '\u{5f4}' => '\''
      else => char
    }
  }
}

// Turkish pairs I with ı and İ with i, so ignoring case means taking all four for one letter.
fn without_case(name: Str) -> Text {
  unicode.name_key(name.replace("ı", "i")).replace("i\u{307}", "i")
}

// Ignores how a name was typed, or a slip of the keyboard would make a second person with new
// ceilings. A space counts only between two words, where it tells Li Na from Lina.
pub fn key_of(name: Str) -> Text {
  var key = "", is_after_word = false, is_after_space = false
  for typed in without_case(unicode.split_where(name, is_unseen).join("")).chars {
    char = plain_form(typed)
    if not char.is_space() {
      is_in_word = not unicode.is_punctuation_or_symbol(char)
      if is_after_word and is_after_space and is_in_word { key.push(' ') }
      key.push_char(char)
      is_after_word = is_in_word
    }

    is_after_space = char.is_space()
  }

  key
}

// A cell can look blank and not be empty, as when a spreadsheet leaves a no-break space in it.
pub fn key_unless_blank(name: Str) -> Text? {
  key = key_of(name)
  if key.is_empty() { none } else { key }
}

// Gives each name one spelling, which is the first that it was given.
pub type Spellings { by_key: Map<Text, Text> }

pub fn Spellings.new() -> Spellings { Spellings { by_key: Map() } }

// Returns none if the name is blank.
pub fn Spellings.settle(edit self, typed: Str) -> Text? {
  @by_key.get_or_insert(try key_unless_blank(typed), single_spaced(typed))
}
