// The report as a whole, the options and the exit codes. end_to_end/ has a file for each other
// subject that's tested by running the command.
import glue
import server/scenarios { CommandResult }
import ./end_to_end/running { budget_of, failed, fringes, refused }
import ./old_method { OldMethod }

const rates_file = """
  charge,percent,ceiling,per,rentals
  Pension,10,1500,week,excluded
  Unemployment,6,7000,production,excluded
  Insurance,2,,,included
  """

const budget_file = """
  person,department,job,kind,start,weeks,weekly_pay
  Ann,Lighting,Gaffer,wages,2027-03-01,4,2000
  Bo,art,Painter,wages,2027-03-01,2,1000
  Ann,Lighting,Kit,rental,2027-03-01,4,250
  ann,Camera,Operator,wages,2027-04-05,2,4000
  """

// Worked by hand. Lighting owes 600 + 420 + 180. Camera owes 300 + 0 + 160, since Ann has reached
// the unemployment ceiling, which the old function charges again. Art owes 200 + 120 + 40.
test "the report compares each department with both estimates, and dates the ceilings"
    with scenarios {
  expected = """
    Departments, against the flat 15% of wages
    Department      Wages   Rentals   Charges  Estimate  Result
    art          2,000.00      0.00    360.00    300.00  undercharged by 60.00
    Camera       8,000.00      0.00    460.00  1,200.00  overcharged by 740.00
    Lighting     8,000.00  1,000.00  1,200.00  1,200.00  exact
    Film total  18,000.00  1,000.00  2,020.00  2,700.00  overcharged by 680.00

    Departments, against the old function
    Department      Wages   Rentals   Charges  Estimate  Result
    art          2,000.00      0.00    360.00    360.00  exact
    Camera       8,000.00      0.00    460.00    880.00  overcharged by 420.00
    Lighting     8,000.00  1,000.00  1,200.00  1,200.00  exact
    Film total  18,000.00  1,000.00  2,020.00  2,440.00  overcharged by 420.00

    People, against the old function
    Person          Wages   Rentals   Charges  Estimate  Result
    Ann         16,000.00  1,000.00  1,660.00  2,080.00  overcharged by 420.00
    Bo           2,000.00      0.00    360.00    360.00  exact
    Film total  18,000.00  1,000.00  2,020.00  2,440.00  overcharged by 420.00

    Ceilings reached
    Person  Charge                Ceiling  Reached in the week of
    Ann     Pension       1,500.00 a week  2027-03-01 to 2027-03-22, 2027-04-05 to 2027-04-12
    Ann     Unemployment  7,000.00 in all  2027-03-22

    """

  expect fringes(budget_file, rates_file, "--flat 15") == CommandResult { stdout: expected }
}

// 12.5% of 100.04 is 12.505, and of 100.03 it's 12.50375. Rounding each of Art's lines or people
// would give it 12.50, and rounding the production's 300.11 would give that 37.51.
test "the flat estimate is rounded for each department, and the production's is their sum"
    with scenarios {
  budget_text = budget_of([
    "Ann,Art,,wages,2027-03-01,1,50.02",
    "Bo,Art,,wages,2027-03-01,1,50.02",
    "Cy,Camera,,wages,2027-03-01,4,25.01",
    "Cy,Props,,wages,2027-04-05,1,100.03",
    "Cy,Props,,rental,2027-04-05,1,50",
  ])

  expected = """
    Departments, against the flat 12.5% of wages
    Department   Wages  Rentals  Charges  Estimate  Result
    Art         100.04     0.00    18.00     12.51  undercharged by 5.49
    Camera      100.04     0.00    18.00     12.51  undercharged by 5.49
    Props       100.03    50.00    19.00     12.50  undercharged by 6.50
    Film total  300.11    50.00    55.00     37.52  undercharged by 17.48

    """

  expect fringes(budget_text, rates_file, "--flat 12.5").stdout.starts_with(expected)
}

test "a budget with no lines comes to nothing" with scenarios {
  outcome = fringes("person,department,job,kind,start,weeks,weekly_pay", rates_file, "--flat 15")
  expect outcome.exit_code == 0
  expect outcome.stdout.contains("Film total   0.00     0.00     0.00      0.00  exact\n")
  expect outcome.stdout.contains("\nNobody reaches a ceiling.\n")
  expect outcome.stdout.ends_with("apply to no line\nPension\nUnemployment\nInsurance\n")
}

test "a mistake prints its cause and no report" with scenarios {
  mistaken = budget_file + "\nCy,Art,,wages,2027-03-01,0,1"
  expect fringes(mistaken, rates_file) == refused("budget.csv: line 6: weeks: must be at least 1")
  expect fringes(mistaken, rates_file, paths: "rates.csv budget.csv")
    == refused("budget.csv: there's no charge column")
  expect fringes(mistaken, rates_file, paths: "x rates.csv")
    == failed(2, `"x": no such file or folder`)
  expect fringes(mistaken, rates_file, each("--flat 101", "")).exit_code == 2
}

test "if the rates can't be found, there's no report" with scenarios {
  budget_text = budget_of(["Ann,Art,,wages,2027-03-01,1,1000"])
  expect fringes(budget_text, rates_file, paths: "budget.csv old/rates.csv")
    == failed(2, `"old/rates.csv": no such file or folder`)
}

// Changes one byte of a valid budget, or cuts it short there.
test "a damaged budget is refused or costed, with no panic" (position: u16, new_byte: u8?) {
  var bytes = copy budget_file.bytes
  at = Int(position) % bytes.size
  if new_byte is some(byte) { bytes[at] = byte } else { bytes.truncate(at) }
  charges = rates.read(rates_file)
  lines = budget.read(bytes.utf8_lossy(), charges) catch _ { return }
  capped = costing.cost(lines, charges)
  expect report.write(lines, charges, capped, old_method.ask(lines, charges), 15)
    .contains("Film total")
}

test "if the old function fails, there's no report" with scenarios {
  OldMethod.line_charges.answer_next(:failed(glue.LibraryError { message: "KeyError" }))
  expect fringes(budget_file, rates_file, "--flat 15")
    == failed(4, "the old Python function failed: KeyError")
}

test "the old function's answer changes only the estimates" with scenarios {
  OldMethod.line_charges.answer_next(:ok([0, 0, 0, 0]))
  expect fringes(budget_file, rates_file, "--flat 15").stdout
    .contains("Film total  18,000.00  1,000.00  2,020.00      0.00  undercharged by 2,020.00\n")
}

test "the help gives --whole" with scenarios {
  expect fringes("", "", "--help", paths: "").stdout.contains("\n  --whole ")
}
