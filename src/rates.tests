import ./samples { charge, rate }

const header = "charge,percent,ceiling,per,rentals\n"

fn refusal(text: Str) -> Text {
  _ = read(text) catch e { return e.message }
  "accepted"
}

test "each kind of ceiling is read" {
  rows = "Pension,7.5,2500,week,excluded\nJobless,0.6,7000,production,excluded\nCover,3,,,included"
  expect read(header + rows) == [
    Charge { ..charge(7.5, :weekly(2500)), name: "Pension" },
    Charge { ..charge(0.6, :production(7000)), name: "Jobless" },
    Charge { ..charge(3, :unlimited), name: "Cover", includes_rentals: true },
  ]
}

expect read(header + "Pension,4,7000,year,excluded") == [charge(4, :yearly(7000))]

test "a spreadsheet's headings, spaces, notes and empty rows are accepted" {
  text =
    "\u{feff}Rentals, Charge ,Notes,Percent,Ceiling,Per\r\n,,,,,\r\nincluded, Cover ,new, 3 ,,\r\n"
  expect read(text) == [Charge { ..charge(3, :unlimited), name: "Cover", includes_rentals: true }]
}

test "a union that looks blank is no union, so the charge applies to everyone" {
  blank = each("", " ", "\u{a0}", "\u{3000}")
  expect read("{header.trim()},union\nCover,3,,,included,{blank}")[0].union is none
}

test "a doubtful rate is refused, with its line" {
  expect refusal("") == "there's no charge column"
  expect refusal("charge,percent,cap,per,rentals") == "there's no ceiling column"
  expect refusal(header + "A,1,5,,included")
    == "line 2: a ceiling needs per, which is week, year or production"
  expect refusal(header + "A,1,,week,included") == "line 2: per is given, but the ceiling is blank"
  expect refusal(header + "A,1,0,week,included")
    == "line 2: the ceiling is 0: leave it blank if there's none"
  expect refusal(header + ",1,,,included") == "line 2: the charge has no name"
  expect refusal(header + "A,1,,,included\na,2,,,included") == "line 3: a is listed twice"
  expect refusal(header + "A,101,,,included") == "line 2: percent: must be 0 to 100"
}

test "a cell that doesn't fit its column is refused" {
  row = each("A,-1,,,included", "A,1,-5,week,included", "A,1,5,month,included", "A,1,,,", "A,1")
  expect refusal(header + row).starts_with("line 2: ")
}

test "an invisible character in the union heading doesn't turn a union's charge into everyone's" {
  expect read("{header.trim()},union\u{200b}\nDues,2,,,excluded,guild")[0].union == "guild"
}

test "any other heading is refused, and named as it was typed" {
  heading = each("Note", " Trade  UNION ", "weekly_pay", "union.", "?")
  known = header.trim()
  expect refusal(each("{heading},{known}", "{known},union,notes,{heading}"))
    == "the heading \"{heading}\" isn't one of charge, percent, ceiling, per, rentals, union, notes, from"
}

test "the notes, and a column with a blank heading, are ignored whatever they hold" {
  heading = each("notes", " NOTES\u{200b}", "", " ", "\u{a0}")
  expect read("{header.trim()},{heading}\nCover,3,,,included,{each("", "Guild", "7.000")}")
    == read(header + "Cover,3,,,included")
}

const dated_header = "charge,percent,ceiling,per,rentals,union,from\n"

test "a charge's rows come in any order, and the first gives its spelling and place" {
  rows = """
    Health,12,900,week,excluded,Guild,0000-01-23
    Cover,3,,,included,,
    HEALTH,10,500,week,excluded,guild,
    health,11,500,week,excluded,GUILD,0000-01-03
    """

  charges = read(dated_header + rows)
  expect charges.map(found => found.name) == ["Health", "Cover"]
  expect charges[0].rates == [rate(2, 12, 900), rate(none, 10, 500), rate(0, 11, 500)]
}

test "two rows of a charge that clash are refused, at the one further down" {
  above = "A,1,5,week,included,,2027-03-14\nA,1,5,week,included,,\nB,1,,,included,,\n"
  (row, reason) = each(
    ("a,2,6,week,included,,2027-03-08", "a is listed twice for the week of 2027-03-08"),
    ("a,2,6,week,included,,", "a is listed twice"),
    ("a,1,5,production,included,,2027-03-15", "per: must be the same in each row of A"),
    ("a,1,,,included,,2027-03-15", "per: must be the same in each row of A"),
    ("b,1,5,production,included,,2027-03-15", "per: must be the same in each row of B"),
    ("a,1,5,week,excluded,,2027-03-15", "rentals: must be the same in each row of A"),
    ("a,1,5,week,included,guild,2027-03-15", "union: must be the same in each row of A"),
    ("a,1,,week,included,,2027-03-15", "per is given, but the ceiling is blank"),
  )

  expect refusal(dated_header + above + row) == "line 5: {reason}"
}

test "a from date has to be a date in the calendar" {
  date = each("2027-02-30", "1/3/2027", "soon", "0000-01-02")
  expect refusal(dated_header + "A,1,,,included,,{date}").starts_with("line 2: from: ")
}
