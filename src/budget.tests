import ./samples
import ./costing

const header = "person,department,job,kind,start,weeks,weekly_pay\n"

fn refusal(rows: Str, charges: [Charge] = []) -> Text {
  _ = read(header + rows, charges) catch e { return e.message }
  "accepted"
}

test "a line runs from the week that holds its start" {
  lines = read(header + "Ann,Camera,Operator,rental,2027-03-07,3,450.50", [])
  [line] = lines else panic("there's one line")
  expect (line.person, line.department, line.job) == ("Ann", "Camera", "Operator")
  expect line.kind == :rental and line.total_pay() == 1351.50
  expect "{weeks.monday_of(line.first_week)}" == "2027-03-01"
  expect "{weeks.monday_of(line.last_week)}" == "2027-03-15"
}

test "a name is the same whatever its case, spacing or encoding of accents" {
  rows = """
    Zoé Park,Set Design,,wages,2027-03-01,1,1
     ZOE\u{301}\u{a0} park,set  design,,wages,2027-03-01,1,1
    """
  expect read(header + rows, []).all(line => line.person == "Zoé Park")
  expect read(header + rows, []).all(line => line.department == "Set Design")
}

test "a character that can't be seen doesn't make a second person or department" {
  mark = each("\u{200b}", "\u{200e}", "\u{2060}", "\u{feff}", "\u{ad}")
  rows = """
    Ann Lee,Art,,wages,2027-03-01,1,1
    {mark}Ann {mark} Lee,A{mark}rt,,wages,2027-03-01,1,1
    """
  expect read(header + rows, []).all(line => line.person == "Ann Lee" and line.department == "Art")
  expect refusal("{mark},Art,,wages,2027-03-01,1,1") == "line 2: the person is blank"
  expect refusal("Ann,{mark},,wages,2027-03-01,1,1") == "line 2: the department is blank"
}

test "a doubtful line is refused" {
  expect refusal(" ,Art,,wages,2027-03-01,1,1") == "line 2: the person is blank"
  expect refusal("Ann,,,wages,2027-03-01,1,1") == "line 2: the department is blank"
  expect refusal("Ann,Art,,wages,2027-03-01,0,1") == "line 2: weeks: must be at least 1"
  expect refusal("Ann,Art,,fee,2027-03-01,1,1").starts_with("line 2: kind: ")
  expect refusal("Ann,Art,,wages,2027-02-30,1,1").starts_with("line 2: start: ")
  expect refusal("Ann,Art,,wages,2027-03-01,1.5,1").starts_with("line 2: weeks: ")
  pay = each("-1", "0.001", "", "lots")
  expect refusal("Ann,Art,,wages,2027-03-01,1,{pay}").starts_with("line 2: weekly_pay: ")
}

test "a line can't leave the calendar" {
  expect refusal("Ann,Art,,wages,9999-12-31,1,1") == "accepted"
  span = each("9999-12-31,2", "0000-01-02,1", "2027-03-01,9223372036854775807")
  expect refusal("Ann,Art,,wages,{span},1") == "line 2: its weeks must fall in the years 0 to 9999"
}

test "pay is refused if a total could overflow" {
  most = "Ann,Art,,wages,2027-03-01,1,92233720368547758.07\n"
  charge = Charge { ..samples.charge(100, :unlimited), includes_rentals: true }
  expect refusal(most, [charge]) == "accepted"
  expect refusal(most, [charge, charge]) == "line 2: the pay is too large to add up"
  expect refusal(most + "Bo,Art,,wages,2027-03-01,1,0.01")
    == "line 3: the pay is too large to add up"
}

test "each of a line's weeks counts toward that limit" {
  seventh = "Ann,Art,,wages,2027-03-01,7,13176245766935394.01\n"  // Seven of these are the most.
  expect refusal(seventh) == "accepted"
  expect refusal(seventh.replace(".01", ".02")) == "line 2: the pay is too large to add up"
  expect refusal(seventh + "Bo,Art,,wages,2027-03-01,1,0.01")
    == "line 3: the pay is too large to add up"
}

test "a line's union has to be in the rates" {
  charges = rates.read("charge,percent,ceiling,per,rentals,union\nDues,2,,,excluded,Camera Guild")
  start = "{header.trim()},union\nAnn,Art,,wages,2027-03-01,1,1,"
  expect read(start + "camera  GUILD", charges)[0].union == "camera guild"
  expect charges[0].union == "camera guild"
  expect read(start + each("", " ", "\u{a0}"), charges)[0].union is none
  expect read(start + "Camera Gild", charges) fails Invalid {
    message: "line 2: the rates have no charge for the union Camera Gild",
  }
}

test "someone whose name is retyped or pasted doesn't get a second ceiling" {
  (first, second) = each(
    ("Sean O'Brien", "Sean O\u{2019}Brien"),
    ("Mary-Jo Lee", "Mary\u{2011}Jo Lee"),
    ("J. R. Lee", "J.R. Lee"),
    ("Ann Lee", "Ann Lee\u{1f}"),
    ("Işık", "IŞIK"),
    ("İpek", "ipek"),
  )

  rows = "{first},Art,,wages,2027-03-01,1,1000\n{second},Art,,wages,2027-03-08,1,1000"
  charges = [samples.charge(10, :production(1000))]
  expect costing.cost(read(header + rows, charges), charges).total == 100
}

test "an empty row is ignored, even if it's short or comes before the headings" {
  row = "Ann,Art,,wages,2027-03-01,1,1\n"
  expect read(",,,,,,\n" + header + row, []) == read(header + row, [])
  expect refusal(each("  \n", ",,\n", "\u{200e},,,,,,\n") + row) == "accepted"
}

test "a union's charge needs a union column, even in a budget with no lines" {
  everyones = samples.charge(10, :unlimited)
  rows = each("", "Ann,Art,,wages,2027-03-01,1,1")
  expect refusal(rows, [everyones]) == "accepted"
  expect refusal(rows, [everyones, Charge { ..everyones, union: "guild" }])
    == "there's no union column"
}
