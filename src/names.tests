import ./sample_text { budget_rows, chars_where, invisible, quoted, rates_rows, read_both }

// Someone who's taken for two people is charged above their ceilings.
fn is_one_person(first: Str, second: Str) -> Bool {
  var people = Spellings.new()
  people.settle(first) == people.settle(second)
}

test "no letter makes a second person by its case" {
  letters = chars_where(char => unicode.is_upper(char) or unicode.is_lower(char))
  expect letters.filter(letter => {
    name = "An{letter}a"
    not is_one_person(name, unicode.upper(name)) or not is_one_person(name, unicode.lower(name))
  }) == []
}

test "no character that takes up no room makes a second person" {
  unseen = chars_where(char => unicode.category(char) is :control | :format and not char.is_space())
  expect (unseen + invisible).filter(char => not is_one_person("Ann", "{char}A{char}nn")) == []
}

test "no kind of space makes a second person, and nor does one beside punctuation" {
  spaces = chars_where(char => char.is_space()) + ['\u{2800}']  // That's a blank in Braille.
  expect spaces.filter(space => not is_one_person("Ann Lee", "{space}Ann{space}Lee{space}")) == []

  marks = chars_where(char => unicode.category(char).label.starts_with("P"))
  expect marks.filter(mark => not is_one_person("J{mark}R", "J {mark} R")) == []
}

test "no style of dash, apostrophe or quotation mark makes a second person" {
  dashes = chars_where(char => unicode.category(char) is :dash_punctuation) + ['\u{2212}']
  expect dashes.filter(dash => not is_one_person("Mary-Jo", "Mary{dash}Jo")) == []

  quotes = chars_where(char => unicode.category(char) is :initial_punctuation | :final_punctuation)
    + "\"`\u{b4}\u{2bb}\u{2bc}\u{201a}\u{201e}\u{2032}".char_list()
  expect quotes.filter(quote => not is_one_person("O'Brien", "O{quote}Brien")) == []
}

// Two people who are taken for one share their ceilings, so they're charged too little.
test "names that read differently are different people" {
  names = [
    "Li Na", "Lina", "Li-Na", "Li'Na", "Li.Na", "Lina*", "Lina 1", "Lina 11", "Lina 1 1", "Lína",
    "Lena", "李娜", "李那", "राम", "रमा",
  ]

  for first in names {
    for second in names { expect is_one_person(first, second) == (first == second) }
  }
}

// Each is a cell of the two sample files, by what it holds there.
table NameCell | plain: Str | in_rates: Bool | in_budget: Bool | place: Str {
  person       | "Ann"      | false          | true            | "line 2: person"
  department   | "Props"    | false          | true            | "line 3: department"
  charge       | "Pension"  | true           | false           | "line 2: charge"
  union        | "Guild"    | true           | true            | "line 3: union"
  line_union   | "Guild"    | false          | true            | "line 2: union"
}

fn outcome_with(name: Str, cell: NameCell) -> Text {
  rates_text = rates_rows.join("\n")
  budget_text = budget_rows.join("\n")
  _ = read_both(
    if cell.in_rates { rates_text.replace(cell.plain, quoted(name)) } else { rates_text },
    if cell.in_budget { budget_text.replace(cell.plain, quoted(name)) } else { budget_text },
  ) catch e {
    return e.message
  }

  "accepted"
}

fn NameCell.refusal(self) -> Text { "{@place}: has no letter or digit: write out the name" }

// Unicode classes these apostrophes as letters.
const letter_apostrophes = "\u{2bb}\u{2bc}\u{2ee}\u{7f4}\u{7f5}".char_list()

// It classes the fillers of Hangul as letters too, though they can't be seen.
fn can_be_read(char: Char) -> Bool {
  "LN".has(unicode.category(char).label[0])
    and not letter_apostrophes.has(char)
    and not unicode.is_default_ignorable(char)
}

test "no punctuation mark, symbol, accent or apostrophe is a name" {
  signs = chars_where(char => {
    "PSM".has(unicode.category(char).label[0])
      and not unicode.is_default_ignorable(char)
      and char != '\u{2800}'  // That's a blank in Braille, so it counts as a space.
  })

  cell = each(NameCell.all)
  expect (signs + letter_apostrophes).filter(sign => outcome_with("{sign}", cell) != cell.refusal())
    == []
}

test "nor is any run of characters without a letter or digit that can be seen" (
  chars: List<Char>,
  cell: NameCell,
) {
  others = chars.filter(char => not can_be_read(char) and char is not '\n' | '\r')
  name = "{others.map(char => "{char}").join("")}\u{3164}\u{2bc}"
  expect outcome_with(name, cell) == cell.refusal()
}

test "one letter or digit of any script makes a name, whatever is beside it" {
  // The first of each script and category stands for the rest.
  kinds = chars_where(can_be_read)
    .group_by(char => (unicode.script(char).label, unicode.category(char).label))
  cell: NameCell = each(:person, :department, :charge, :union)
  for _, chars in kinds {
    expect outcome_with("{chars[0]}", cell) == "accepted"
    expect outcome_with("\"{chars[0]}?", cell) == "accepted"
  }
}
