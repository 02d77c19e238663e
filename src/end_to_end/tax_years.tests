// Tax years, and the table by charge that has a column for each.
import server/scenarios
import ./expected { ByCharge, Report, Row, printed }
import ./running { budget_of, failed, fringes, rates_of, rates_with }

test "a winter film restarts a yearly ceiling, and not a production one" with scenarios {
  budget = budget_of(["Ann,Camera,Operator,wages,2026-11-30,8,2000"])
  rates = rates_of([
    "Unemployment,4,7000,year,excluded",
    "Pension,10,10000,production,excluded",
  ])

  expect fringes(budget, rates, "--flat 20 --by-charge") == printed(Report {
    departments: [Row { name: "Camera", wages: 16000, charges: 1560, flat: 3200, old: 1280 }],
    people: :only("Ann"),
    by_charge: ByCharge {
      years: [2026, 2027],
      rows: [("Unemployment", [280, 280]), ("Pension", [800, 200])],
    },
    ceilings: [
      ["Ann", "Unemployment", "7,000.00 a year", "2026-12-21, 2027-01-18"],
      ["Ann", "Pension", "10,000.00 in all", "2026-12-28"],
    ],
  })
}

test "a tax year starts on 6 April, and the rates change with it" with scenarios {
  budget = budget_of([
    "Bo,Grip,Key grip,wages,2027-03-22,4,3000",
    "Bo,Camera,Dolly,wages,2027-04-05,1,1000",
    "Bo,Grip,Kit,rental,2027-03-22,4,500",
  ])

  rates = rates_with("from", [
    "Pension,8,2500,week,excluded,",
    "Insurance,10,5000,year,excluded,",
    "Accident,2,,,included,",
    "Pension,9,3500,week,excluded,2027-04-06",
    "Insurance,15,6000,year,excluded,2027-04-06",
  ])

  expect fringes(budget, rates, "--flat 20 --by-charge --year-starts 04-06") == printed(Report {
    departments: [
      Row { name: "Camera", wages: 1000, charges: 248.75, flat: 200, old: 260 },
      Row { name: "Grip", wages: 12000, rentals: 2000, charges: 2436.25, flat: 2400, old: 1580 },
    ],
    people: :only("Bo"),
    by_charge: ByCharge {
      years: [2026, 2027],
      rows: [("Pension", [400, 585]), ("Insurance", [500, 900]), ("Accident", [140, 160])],
    },
    ceilings: [
      ["Bo", "Pension", "2,500.00 a week", "2027-03-22 to 2027-03-29"],
      ["Bo", "Pension", "3,500.00 a week", "2027-04-05"],
      ["Bo", "Insurance", "5,000.00 a year", "2027-03-29"],
      ["Bo", "Insurance", "6,000.00 a year", "2027-04-12"],
    ],
  })
}

test "the charge to date is rounded across rows and years, and an idle year has no column"
    with scenarios {
  budget = budget_of([
    "Eve,Post,Editor,wages,2026-12-21,2,100.10",
    "Eve,Post,Notes,wages,2029-06-04,1,100.10",
  ])

  rates = rates_with("from", [
    "Medical,5,,,excluded,",
    "Medical,15,,,excluded,2027-01-01",
    "Social,5,50000,year,excluded,",
  ])

  expect fringes(budget, rates, "--flat 20 --by-charge") == printed(Report {
    departments: [Row { name: "Post", wages: 300.30, charges: 50.07, flat: 60.06, old: 40.05 }],
    people: :only("Eve"),
    by_charge: ByCharge {
      years: [2026, 2027, 2029],
      rows: [("Medical", [5.01, 15.01, 15.02]), ("Social", [5.01, 5.01, 5.01])],
    },
  })
}

test "a budget with no lines has no tax years" with scenarios {
  budget = budget_of([])
  rates = rates_of(["Tax,10,1000,year,excluded"])
  expect fringes(budget, rates, "--flat 20 --by-charge") == printed(Report {
    departments: [],
    people: :several([]),
    by_charge: ByCharge { years: [], rows: [("Tax", [])] },
    unused: ["Tax"],
  })
}

test "a tax year can't start on 29 February" with scenarios {
  budget = budget_of(["Ann,Camera,Operator,wages,2027-03-01,4,2000"])
  rates = rates_of(["Social,6,7000,year,excluded"])
  expect fringes(budget, rates, "--flat 20 --year-starts 02-29")
    == failed(2, "--year-starts must be a day that every year has, such as 04-06 (see --help)")
}
