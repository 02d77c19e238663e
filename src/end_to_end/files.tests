// How the two files' headings, cells and rows are read, and which slips in them are refused.
import server/scenarios
import ./expected { Report, Row, printed }
import ./running { budget_of, budget_with, fringes, rates_of, rates_with, refused }

test "quoted cells on one line, notes, empty rows and a long percentage are read" with scenarios {
  budget = budget_with("account", [
    `Ann,Camera,"Operator, ""B"" camera",wages,2027-03-01,4,2500.5,3301`,
    "",
    ",,,,,,,",
  ])

  rates = rates_with("Notes,", [`Pension,6.2000,7000.00,production,excluded,"checked, in March",`])
  expect fringes(budget, rates) == printed(Report {
    departments: [Row { name: "Camera", wages: 10002, charges: 434, flat: 2000.40, old: 434 }],
    people: :only("Ann"),
    ceilings: [["Ann", "Pension", "7,000.00 in all", "2027-03-15"]],
  })
}

test "two headings that look blank are ignored, in either file" with scenarios {
  budget = """
    person, department, job, kind, start, weeks, weekly_pay, ,\u{20}
    Ann, Art, Painter, wages, 2027-03-01, 1, 1000, ,\u{20}

    """

  rates = rates_with("\u{a0},\u{a0}", ["Tax,10,1000,production,excluded,,checked"])
  expect fringes(budget, rates) == printed(Report {
    departments: [Row { name: "Art", wages: 1000, charges: 100, flat: 200, old: 100 }],
    people: :only("Ann"),
    ceilings: [["Ann", "Tax", "1,000.00 in all", "2027-03-01"]],
  })
}

test "a budget's union column may be all blank" with scenarios {
  budget = budget_with("Union", ["Bo,Office,,wages,2027-03-01,1,1000,"])
  rates = rates_with("union", [
    "Pension,10,,,excluded,Guild",
    "Accident,3.125,,,included,",
  ])

  expect fringes(budget, rates) == printed(Report {
    departments: [Row { name: "Office", wages: 1000, charges: 31.25, flat: 200, old: 31.25 }],
    people: :only("Bo"),
    unused: ["Pension"],
  })
}

test "a union column that's headed Unions is refused, in either file" with scenarios {
  budget = budget_with("Unions", [
    "Ann,Camera,,wages,2027-03-01,1,1000,Guild",
    "Bo,Office,,wages,2027-03-01,1,1000,",
  ])

  (heading, message) = each(
    (
      "Unions",
      `rates.csv: the heading "Unions" isn't one of charge, percent, ceiling, per, rentals, union, notes, from`,
    ),
    ("union", "budget.csv: there's no union column"),
  )

  rates = rates_with(heading, ["Pension,10,,,excluded,Guild"])
  expect fringes(budget, rates) == refused(message)
}

test "a line whose union has no charge is refused" with scenarios {
  budget = budget_with("union", [
    "Ann,Art,,wages,2027-03-01,1,1000,Guild",
    "Bo,Art,,wages,2027-03-01,1,1000,Gild",
  ])

  rates = rates_with("union", ["Health,5,,,excluded,Guild"])
  expect fringes(budget, rates)
    == refused("budget.csv: line 3: the rates have no charge for the union Gild")
}

const split_row = "a cell has a line break in it: a stray quotation mark may be the cause"

test "ditto marks in the budget are refused, at the first of them" with scenarios {
  budget = budget_of([
    "Ann,Camera,Operator,wages,2027-03-01,1,1000",
    `Bo,Camera,",wages,2027-03-01,2,2000`,
    `Cy,Camera,",wages,2027-03-01,3,3000`,
  ])

  rates = rates_of(["Pension,10,,,excluded"])
  expect fringes(budget, rates) == refused("budget.csv: line 3: {split_row}")
}

test "ditto marks in the rates' notes are refused" with scenarios {
  budget = budget_of(["Ann,Camera,,wages,2027-03-01,1,1000"])
  rates = rates_with("notes", [
    "Pension,10,,,excluded,checked",
    "Accident,3,,,included,checked",
    `Health,5,,,excluded,"`,
    `Unemployment,4,7000,production,excluded,"`,
  ])

  expect fringes(budget, rates) == refused("rates.csv: line 4: {split_row}")
}

test "a point between the thousands is refused, in a ceiling or a weekly pay" with scenarios {
  (pay, ceiling, place) = each(
    ("10000", "7.000,production", "rates.csv: line 2: ceiling"),
    ("2.500", ",", "budget.csv: line 2: weekly_pay"),
  )

  budget = budget_of(["Ann,Camera,,wages,2027-03-01,1,{pay}"])
  rates = rates_of(["Pension,10,{ceiling},excluded"])
  expect fringes(budget, rates)
    == refused("{place}: has more than two digits after the point: write seven thousand as 7000")
}

test "two rows of a charge that start in one week are refused" with scenarios {
  budget = budget_of(["Ann,Camera,Operator,wages,2027-03-01,4,2000"])
  rates = rates_with("from", [
    "Pension,9,,,excluded,2027-03-14",
    "Accident,3,,,included,",
    "Pension,8,,,excluded,2027-03-08",
  ])

  expect fringes(budget, rates)
    == refused("rates.csv: line 4: Pension is listed twice for the week of 2027-03-08")
}

test "two rows of a charge that differ in per are refused" with scenarios {
  budget = budget_of(["Ann,Camera,Operator,wages,2027-03-01,4,2000"])
  rates = rates_with("from", [
    "Social,6,7000,production,excluded,",
    "Social,6,7000,year,excluded,2027-03-15",
  ])

  expect fringes(budget, rates)
    == refused("rates.csv: line 3: per: must be the same in each row of Social")
}
