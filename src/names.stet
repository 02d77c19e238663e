// Decides what counts as a name, and when two names are one.
import unicode

fn is_unseen(char: Char) -> Bool {
  unicode.is_default_ignorable(char)
    or (unicode.category(char) is :control | :format and not char.is_space())
}

// Keyboards and word processors differ in which dash or apostrophe they give.
fn plain_form(char: Char) -> Char {
  match unicode.category(char) {
    :dash_punctuation => '-'
    :initial_punctuation | :final_punctuation => '\''
    else => match char {
      '\u{2212}' => '-'
      '\u{2800}' => ' '

      // These are the other marks that Unicode names an apostrophe or a quotation mark.
      '"' | '\u{55a}' | '\u{201a}' | '\u{201e}' | '\u{2e42}' | '\u{ff02}' | '\u{ff07}' => '\''
      '\u{275b}'..='\u{2760}' | '\u{276e}' | '\u{276f}' => '\''
      '\u{301d}'..='\u{301f}' | '\u{1f676}'..='\u{1f678}' => '\''

      // These are typed for one: accents, two letters, primes, and Hebrew's geresh and gershayim.
      '`' | '\u{b4}' | '\u{2bb}' | '\u{2bc}' => '\''
      '\u{2032}' | '\u{2033}' | '\u{5f3}' | '\u{5f4}' => '\''
      else => char
    }
  }
}

// Turkish pairs I with ı and İ with i, so ignoring case means taking all four for one letter.
fn without_case(name: Str) -> Text {
  unicode.name_key(name.replace("ı", "i")).replace("i\u{307}", "i")
}

// Ignores how a name was typed, or a slip of the keyboard would make a second person with new
// ceilings. A space counts only between two words, where it tells Li Na from Lina.
pub fn key_of(name: Str) -> Text {
  var key = "", is_after_word = false, is_after_space = false
  for typed in without_case(unicode.split_where(name, is_unseen).join("")).chars {
    char = plain_form(typed)
    if not char.is_space() {
      is_in_word = not unicode.is_punctuation_or_symbol(char)
      if is_after_word and is_after_space and is_in_word { key.push(' ') }
      key.push_char(char)
      is_after_word = is_in_word
    }

    is_after_space = char.is_space()
  }

  key
}

// A cell can look blank and not be empty, as when a spreadsheet leaves a no-break space in it.
pub fn is_blank(name: Str) -> Bool { key_of(name).is_empty() }

pub fn key_unless_blank(name: Str) -> Text? {
  key = key_of(name)
  if key.is_empty() { none } else { key }
}

// plain_form lists the apostrophes that match '. These three don't, since Nenets and N'Ko spell
// with them, and they aren't typed in its place. But none of them is a name by itself.
fn is_distinct_apostrophe(char: Char) -> Bool { char is '\u{2ee}' | '\u{7f4}' | '\u{7f5}' }

fn is_letter_or_digit(char: Char) -> Bool {
  // Unicode classes some apostrophes as letters, and a few invisible characters too.
  if plain_form(char) == '\'' or is_distinct_apostrophe(char) or is_unseen(char) { return false }
  unicode.is_letter(char)
    or unicode.category(char) is :decimal_number | :letter_number | :other_number
}

// A ditto mark, a dash or a question mark stands in for a name, and doesn't say which.
pub fn is_only_marks(name: Str) -> Bool {
  not name.chars.any(is_letter_or_digit) and not is_blank(name)
}

fn single_spaced(typed: Str) -> Text { unicode.words(typed).join(" ") }

// Gives each name one spelling, which is the first that it was given.
pub type Spellings { by_key: Map<Text, Text> }

pub fn Spellings.new() -> Spellings { Spellings { by_key: Map() } }

// Returns none if the name is blank.
pub fn Spellings.settle(edit self, typed: Str) -> Text? {
  @by_key.get_or_insert(try key_unless_blank(typed), single_spaced(typed))
}

// A department, person or charge may itself be named Film total, so a table's total gets a star for
// as long as its name matches another row's.
pub fn for_total_row(other_rows: [Text]) -> Text {
  keys = other_rows.map(taken => key_of(taken))
  var name = "Film total"
  while keys.has(key_of(name)) { name += "*" }
  name
}
