// Reads a CSV file whose first row names its columns.
import csv
import unicode

// What's wrong with a file, in words for whoever keeps it.
pub data Invalid { message: Text }

fn on_line(line: Int, message: Str) -> Invalid { Invalid { message: "line {line}: {message}" } }

// Passes each row to `handle`, and adds the line's number to any failure. Other columns and empty
// rows are ignored, since a spreadsheet often has them.
pub fn each_row<T: csv.Csv + Owned>(text: Str, optional_columns: [Str], handle: fn(T) fails Invalid)
    fails Invalid {
  {
    var reader = csv.named_reader(text, ',')
    reader.rename_columns(name => key_of(name))
    for column in csv.column_names<T>() {
      if optional_columns.has(column) { continue }
      if not reader.names.has(column) { fail Invalid { message: "there's no {column} column" } }
    }

    while reader.next() {
      if reader.row.all(cell => cell.is_blank()) { continue }
      row = reader.decode<T>(csv.RecordOptions {
        trim_cells: true,
        allow_missing: optional_columns,
      })

      handle(row) catch e { fail on_line(reader.line, e.message) }
    }
  } catch e {
    fail match e {
      Invalid(invalid) => invalid
      csv.ParseError(bad) => on_line(bad.line, "{bad.kind.message()}")
      csv.RecordError(bad) => {
        hint = if bad.hint.is_empty() { "" } else { " ({bad.hint})" }
        on_line(bad.line, "{bad.column}: {bad.message}{hint}")
      }
    }
  }
}

fn single_spaced(typed: Str) -> Text { unicode.words(typed).join(" ") }

// Ignores case, spacing and characters that can't be seen, or a slip of the keyboard would make a
// second person with new ceilings.
pub fn key_of(name: Str) -> Text {
  visible = unicode.split_where(name, unicode.is_default_ignorable).join("")
  unicode.name_key(single_spaced(visible))
}

// A cell can look blank and not be empty, as when a spreadsheet leaves a no-break space in it.
pub fn key_unless_blank(name: Str) -> Text? {
  key = key_of(name)
  if key.is_empty() { none } else { key }
}

// Gives each name one spelling, which is the first that it was given.
pub type Spellings { by_key: Map<Text, Text> }

pub fn Spellings.new() -> Spellings { Spellings { by_key: Map() } }

// Returns none if the name is blank.
pub fn Spellings.settle(edit self, typed: Str) -> Text? {
  @by_key.get_or_insert(try key_unless_blank(typed), single_spaced(typed))
}
