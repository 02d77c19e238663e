// Which names are one, and what's refused as a name.
import server/scenarios { CommandResult }
import ./expected { ByCharge, Report, Row, printed }
import ./running { budget_of, budget_with, fringes, rates_of, rates_with, refused }

test "case, dashes and spacing make no second name, but a space between two words does"
    with scenarios {
  budget = budget_of([
    "Mary-Jo Lee,Set Design,,wages,2027-03-01,1,1000",
    "MARY \u{2013} JO  LEE,set  design,,wages,2027-03-08,1,1000",
    "Li Na,Sound,,wages,2027-03-01,1,600",
    "Lina,Sound,,wages,2027-03-08,1,600",
  ])

  rates = rates_of(["Tax,10,1000,production,excluded"])
  expect fringes(budget, rates) == printed(Report {
    departments: [
      Row { name: "Set Design", wages: 2000, charges: 100, flat: 400, old: 200 },
      Row { name: "Sound", wages: 1200, charges: 120, flat: 240, old: 120 },
    ],
    people: :several([
      Row { name: "Li Na", wages: 600, charges: 60, old: 60 },
      Row { name: "Lina", wages: 600, charges: 60, old: 60 },
      Row { name: "Mary-Jo Lee", wages: 2000, charges: 100, old: 200 },
    ]),
    ceilings: [["Mary-Jo Lee", "Tax", "1,000.00 in all", "2027-03-01"]],
  })
}

test "each style of apostrophe gives one person, and one charge" with scenarios {
  budget = budget_of([
    "O'Neil,Art,Painter,wages,2027-03-01,1,1000",
    "O\u{ff07}Neil,Art,\"\"\"\",wages,2027-03-08,1,1000",
    "O\u{5f3}Neil,2,-,wages,2027-03-15,1,1000",
    "O\u{275c}Neil,2,,wages,2027-03-22,1,1000",
  ])

  rates = rates_with("from", [
    "Tax,10,1000,production,excluded,",
    "Workers' comp,8,,,excluded,",
    "Workers\u{ff07} comp,9,,,excluded,2027-03-15",
  ])

  expect fringes(budget, rates, "--flat 20 --by-charge") == printed(Report {
    departments: [
      Row { name: "2", wages: 2000, charges: 180, flat: 400, old: 380 },
      Row { name: "Art", wages: 2000, charges: 260, flat: 400, old: 360 },
    ],
    people: :only("O'Neil"),
    by_charge: ByCharge { years: [2027], rows: [("Tax", [100]), ("Workers' comp", [340])] },
    ceilings: [["O'Neil", "Tax", "1,000.00 in all", "2027-03-01"]],
  })
}

test "the total's name is starred while it matches a row's, as names are matched" with scenarios {
  budget = budget_of([
    "Ann,Film total\u{200e},Painter,wages,2027-03-01,1,500",
    "Bo,FILM TOTAL *,Runner,wages,2027-03-01,1,300",
  ])

  rates = rates_of(["Film Total,10,,,excluded"])
  expected = """
    Departments, against the flat 20% of wages
    Department     Wages  Rentals  Charges  Estimate  Result
    Film total    500.00     0.00    50.00    100.00  overcharged by 50.00
    FILM TOTAL *  300.00     0.00    30.00     60.00  overcharged by 30.00
    Film total**  800.00     0.00    80.00    160.00  overcharged by 80.00

    Departments, against the old function
    Department     Wages  Rentals  Charges  Estimate  Result
    Film total    500.00     0.00    50.00     50.00  exact
    FILM TOTAL *  300.00     0.00    30.00     30.00  exact
    Film total**  800.00     0.00    80.00     80.00  exact

    People, against the old function
    Person       Wages  Rentals  Charges  Estimate  Result
    Ann         500.00     0.00    50.00     50.00  exact
    Bo          300.00     0.00    30.00     30.00  exact
    Film total  800.00     0.00    80.00     80.00  exact

    Charges, by tax year
    Charge        2027  Total
    Film Total   80.00  80.00
    Film total*  80.00  80.00

    Nobody reaches a ceiling.

    """

  expect fringes(budget, rates, "--flat 20 --by-charge") == CommandResult { stdout: expected }
}

const no_name = "has no letter or digit: write out the name"

test "a ditto mark that a spreadsheet saved as the person is refused" with scenarios {
  budget = budget_of([
    "Ann,Art,Painter,wages,2027-03-01,1,1000",
    `"""",Art,Painter,wages,2027-03-08,1,1000`,
    "Bo,Art,Painter,wages,2027-03-01,1,1000",
    `"""",Art,Painter,wages,2027-03-08,1,1000`,
  ])

  rates = rates_of(["Tax,10,1000,production,excluded"])
  expect fringes(budget, rates) == refused("budget.csv: line 3: person: {no_name}")
}

test "a ditto mark as a charge's name is refused" with scenarios {
  budget = budget_of(["Ann,Art,Painter,wages,2027-03-01,4,1000"])
  rates = rates_with("from", ["Pension,8,,,excluded,", "\u{201d},9,,,excluded,2027-03-15"])

  expect fringes(budget, rates) == refused("rates.csv: line 3: charge: {no_name}")
}

test "a dash as the union is refused, even if both files have it" with scenarios {
  budget = budget_with("union", [
    "Ann,Art,Painter,wages,2027-03-01,1,1000,Guild",
    "Bo,Art,Runner,wages,2027-03-01,1,1000,-",
  ])

  rates = rates_with("union", [
    "Tax,10,,,excluded,-",
    "Health,5,,,excluded,Guild",
  ])

  expect fringes(budget, rates) == refused("rates.csv: line 2: union: {no_name}")
}
