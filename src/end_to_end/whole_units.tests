// The tables in whole units, with --whole.
import server/scenarios
import ./expected { ByCharge, Report, Row, printed }
import ./running { budget_of, fringes, rates_of, rates_with }

test "in whole units a half goes up, the commas stay, and a ceiling keeps its cents"
    with scenarios {
  budget = budget_of([
    "Ann,Art,Designer,wages,2027-03-01,4,2000",
    "Ann,Camera,Operator,wages,2027-03-29,2,1500",
    "Bo,Camera,Loader,wages,2027-03-01,1,1234.49",
    "Bo,Camera,Kit,rental,2027-03-01,1,999.50",
  ])

  rates = rates_of(["Tax,10,9000,production,excluded"])
  expect fringes(budget, rates, "--flat 20 --whole") == printed(Report {
    is_whole: true,
    departments: [
      Row { name: "Art", wages: 8000, charges: 800, flat: 1600, old: 800 },
      Row { name: "Camera", wages: 4234, rentals: 1000, charges: 223, flat: 847, old: 423 },
    ],
    people: :several([
      Row { name: "Ann", wages: 11000, charges: 900, old: 1100 },
      Row { name: "Bo", wages: 1234, rentals: 1000, charges: 123, old: 123 },
    ]),
    ceilings: [["Ann", "Tax", "9,000.00 in all", "2027-03-29"]],
  })
}

test "in whole units, ten weeks that cost 10.40 each read 104" with scenarios {
  budget = budget_of(["Ann,Art,,wages,2027-03-01,10,104"])
  rates = rates_of(["Pension,10,500,week,excluded"])
  expect fringes(budget, rates, "--flat 12.5 --whole") == printed(Report {
    flat_percent: "12.5",
    is_whole: true,
    departments: [Row { name: "Art", wages: 1040, charges: 104, flat: 130, old: 104 }],
    people: :only("Ann"),
  })
}

// Worked by hand. To the nearest unit the wages would read 104 and 104 over 209, the charges of
// 15.66 and 15.65 would read 16 and 16 over 31, and Tax's 10.44 and 10.43 would read 10 and 10
// beside 21.
test "in whole units, amounts give way where the nearest wouldn't add up" with scenarios {
  budget = budget_of([
    "Ann,Art,,wages,2026-12-21,1,104.40",
    "Bo,Props,,wages,2026-12-28,1,104.30",
  ])

  rates = rates_of([
    "Tax,10,,,excluded",
    "Pension,5,,,excluded",
  ])

  expect fringes(budget, rates, "--flat 20 --whole --by-charge") == printed(Report {
    is_whole: true,
    departments: [
      Row { name: "Art", wages: 105, charges: 16, flat: 21, old: 16 },
      Row { name: "Props", wages: 104, charges: 15, flat: 21, old: 15 },
    ],
    people: :several([
      Row { name: "Ann", wages: 105, charges: 16, old: 16 },
      Row { name: "Bo", wages: 104, charges: 15, old: 15 },
    ]),
    by_charge: ByCharge { years: [2026, 2027], rows: [("Tax", [11, 10]), ("Pension", [5, 5])] },
  })
}

test "in whole units, two departments of 10.40 read 11 and 10, in order of name" with scenarios {
  budget = budget_of([
    "Bo,Props,,wages,2027-03-01,1,104",
    "Ann,Art,,wages,2027-03-01,1,104",
  ])

  rates = rates_of(["Tax,10,,,excluded"])
  expect fringes(budget, rates, "--flat 25 --whole --by-charge") == printed(Report {
    flat_percent: "25",
    is_whole: true,
    departments: [
      Row { name: "Art", wages: 104, charges: 11, flat: 26, old: 11 },
      Row { name: "Props", wages: 104, charges: 10, flat: 26, old: 10 },
    ],
    people: :several([
      Row { name: "Ann", wages: 104, charges: 11, old: 11 },
      Row { name: "Bo", wages: 104, charges: 10, old: 10 },
    ]),
    by_charge: ByCharge { years: [2027], rows: [("Tax", [21])] },
  })
}

test "in whole units, amounts that read the same are exact" with scenarios {
  budget = budget_of(["Ann,Art,,wages,2027-03-01,1,1000"])
  rates = rates_of(["Tax,10.04,,,excluded"])
  expect fringes(budget, rates, "--flat 9.96 --whole") == printed(Report {
    flat_percent: "9.96",
    is_whole: true,
    departments: [Row { name: "Art", wages: 1000, charges: 100, flat: 100, old: 100 }],
    people: :only("Ann"),
  })
}

test "without --whole, a difference of 0.80 is shown" with scenarios {
  budget = budget_of(["Ann,Art,,wages,2027-03-01,1,1000"])
  rates = rates_of(["Tax,10.04,,,excluded"])
  expect fringes(budget, rates, "--flat 9.96") == printed(Report {
    flat_percent: "9.96",
    departments: [Row { name: "Art", wages: 1000, charges: 100.40, flat: 99.60, old: 100.40 }],
    people: :only("Ann"),
  })
}

test "in whole units, amounts a cent apart may differ by 1" with scenarios {
  budget = budget_of(["Ann,Art,,wages,2027-03-01,1,1000"])
  rates = rates_of(["Tax,10.049,,,excluded"])
  expect fringes(budget, rates, "--flat 10.05 --whole") == printed(Report {
    flat_percent: "10.05",
    is_whole: true,
    departments: [Row { name: "Art", wages: 1000, charges: 100, flat: 101, old: 100 }],
    people: :only("Ann"),
  })
}

test "in whole units a row of zeros is shown, and the title and lists are unchanged"
    with scenarios {
  budget = budget_of([
    "Ann,Art,,wages,2027-03-01,2,600",
    "Bo,Props,,wages,2027-03-01,1,0.49",
  ])

  rates = rates_with("from", [
    "Pension,10,500.50,week,excluded,",
    "Levy,1,,,included,2028-01-01",
  ])

  expect fringes(budget, rates, "--flat 5 --whole") == printed(Report {
    flat_percent: "5",
    is_whole: true,
    departments: [
      Row { name: "Art", wages: 1200, charges: 100, flat: 60, old: 100 },
      Row { name: "Props", wages: 0, charges: 0, flat: 0, old: 0 },
    ],
    people: :several([
      Row { name: "Ann", wages: 1200, charges: 100, old: 100 },
      Row { name: "Bo", wages: 0, charges: 0, old: 0 },
    ]),
    ceilings: [["Ann", "Pension", "500.50 a week", "2027-03-01 to 2027-03-08"]],
    unused: ["Levy"],
  })
}

test "whole units go with the table by charge and another tax year" with scenarios {
  budget = budget_of(["Ann,Art,,wages,2027-03-15,6,2001"])
  rates = rates_with("from", [
    "Tax,10,5000,year,excluded,",
    "Pension,5,,,excluded,",
    "Pension,6,,,excluded,2027-04-06",
  ])

  expect fringes(budget, rates, "--flat 15 --by-charge --year-starts 04-06 --whole")
    == printed(Report {
      flat_percent: "15",
      is_whole: true,
      departments: [Row { name: "Art", wages: 12006, charges: 1660, flat: 1801, old: 1100 }],
      people: :only("Ann"),
      by_charge: ByCharge {
        years: [2026, 2027],
        rows: [("Tax", [500, 500]), ("Pension", [300, 360])],
      },
      ceilings: [["Ann", "Tax", "5,000.00 a year", "2027-03-29, 2027-04-19"]],
    })
}
