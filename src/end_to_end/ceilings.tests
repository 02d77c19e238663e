// What's owed, and when a ceiling is reached, as people move and the rates change.
import server/scenarios
import ./expected { ByCharge, Report, Row, printed }
import ./running { budget_of, budget_with, fringes, rates_of, rates_with }

test "three departments share a week's ceiling, and the odd cent goes to the first by name"
    with scenarios {
  budget = budget_of([
    "Ann,Props,Buyer,wages,2027-03-01,1,1000",
    "Ann,Camera,Loader,wages,2027-03-03,2,1000",
    "Ann,art,Painter,wages,2027-03-07,1,1000",
  ])

  rates = rates_of(["Pension,10,1000,week,excluded"])
  expect fringes(budget, rates) == printed(Report {
    departments: [
      Row { name: "art", wages: 1000, charges: 33.34, flat: 200, old: 100 },
      Row { name: "Camera", wages: 2000, charges: 133.33, flat: 400, old: 200 },
      Row { name: "Props", wages: 1000, charges: 33.33, flat: 200, old: 100 },
    ],
    people: :only("Ann"),
    ceilings: [["Ann", "Pension", "1,000.00 a week", "2027-03-01 to 2027-03-08"]],
  })
}

test "a rental uses up a ceiling only under a charge that includes it" with scenarios {
  budget = budget_of([
    "Ann,Art,Painter,wages,2027-03-08,1,500",
    "Ann,Camera,Kit,rental,2027-03-01,1,900",
  ])

  rates = rates_of([
    "Insurance,10,1000,production,included",
    "Pension,10,1000,production,excluded",
  ])

  expect fringes(budget, rates, "--flat 20 --by-charge") == printed(Report {
    departments: [
      Row { name: "Art", wages: 500, charges: 60, flat: 100, old: 100 },
      Row { name: "Camera", wages: 0, rentals: 900, charges: 90, flat: 0, old: 90 },
    ],
    people: :only("Ann"),
    by_charge: ByCharge { years: [2027], rows: [("Insurance", [100]), ("Pension", [50])] },
    ceilings: [["Ann", "Insurance", "1,000.00 in all", "2027-03-08"]],
  })
}

test "pay at 0% uses up a ceiling" with scenarios {
  budget = budget_of(["Ann,Art,Painter,wages,2027-03-01,4,1000"])
  rates = rates_with("from", [
    "Tax,10,3000,production,excluded,",
    "Tax,0,3000,production,excluded,2027-03-08",
    "Tax,10,3000,production,excluded,2027-03-22",
  ])

  expect fringes(budget, rates) == printed(Report {
    departments: [Row { name: "Art", wages: 4000, charges: 100, flat: 800, old: 300 }],
    people: :only("Ann"),
    ceilings: [["Ann", "Tax", "3,000.00 in all", "2027-03-15"]],
  })
}

test "a rate and its ceiling rise as someone moves to another department" with scenarios {
  budget = budget_of([
    "Ann,Art,Prep,wages,2027-03-01,4,2000",
    "Ann,Camera,Shoot,wages,2027-03-29,4,2000",
  ])

  rates = rates_with("from", [
    "Health,12,11000,production,excluded,2027-03-31",
    "health,10,5000,production,excluded,",
  ])

  expect fringes(budget, rates) == printed(Report {
    departments: [
      Row { name: "Art", wages: 8000, charges: 500, flat: 1600, old: 500 },
      Row { name: "Camera", wages: 8000, charges: 360, flat: 1600, old: 960 },
    ],
    people: :only("Ann"),
    ceilings: [
      ["Ann", "Health", "5,000.00 in all", "2027-03-15"],
      ["Ann", "Health", "11,000.00 in all", "2027-04-05"],
    ],
  })
}

test "charges start late, or after the film, and a ceiling is lowered" with scenarios {
  budget = budget_with("union", [
    "Cy,Sound,Mixer,wages,2027-03-01,6,1000,Guild",
    "Di,Office,Runner,wages,2027-03-01,2,500,",
  ])

  rates = rates_with("union,from", [
    "Training,5,3000,production,excluded,,2027-03-21",
    "Guild plan,10,9000,production,excluded,Guild,",
    "Guild plan,10,2000,production,excluded,guild,2027-03-22",
    "Levy,1,,,included,,2027-04-12",
  ])

  expect fringes(budget, rates, "--flat 20 --by-charge") == printed(Report {
    departments: [
      Row { name: "Office", wages: 1000, charges: 0, flat: 200, old: 0 },
      Row { name: "Sound", wages: 6000, charges: 450, flat: 1200, old: 600 },
    ],
    people: :several([
      Row { name: "Cy", wages: 6000, charges: 450, old: 600 },
      Row { name: "Di", wages: 1000, charges: 0, old: 0 },
    ]),
    by_charge: ByCharge {
      years: [2027],
      rows: [("Training", [150]), ("Guild plan", [300]), ("Levy", [0])],
    },
    ceilings: [
      ["Cy", "Training", "3,000.00 in all", "2027-03-29"],
      ["Cy", "Guild plan", "2,000.00 in all", "2027-03-22"],
    ],
    unused: ["Levy"],
  })
}

test "a lowered ceiling that was already passed is listed in the next week with covered pay"
    with scenarios {
  budget = budget_of([
    "Ann,Art,Painter,wages,2027-03-01,10,1000",
    "Bo,Art,Painter,wages,2027-03-01,4,1000",
    "Cy,Cast,Lead,wages,2027-03-01,10,20000",
    "Di,Camera,Loader,wages,2027-03-01,4,1000",
    "Di,Camera,Leave,wages,2027-04-05,1,0",
    "Di,Camera,Kit,rental,2027-04-12,1,200",
    "Di,Camera,Loader,wages,2027-04-19,2,1000",
  ])

  rates = rates_with("from", [
    "Tax,10,50000,production,excluded,",
    "Tax,10,3000,production,excluded,2027-04-05",
  ])

  expect fringes(budget, rates) == printed(Report {
    departments: [
      Row { name: "Art", wages: 14000, charges: 900, flat: 2800, old: 1400 },
      Row { name: "Camera", wages: 6000, rentals: 200, charges: 400, flat: 1200, old: 600 },
      Row { name: "Cast", wages: 200000, charges: 5000, flat: 40000, old: 5000 },
    ],
    people: :several([
      Row { name: "Ann", wages: 10000, charges: 500, old: 1000 },
      Row { name: "Bo", wages: 4000, charges: 400, old: 400 },
      Row { name: "Cy", wages: 200000, charges: 5000, old: 5000 },
      Row { name: "Di", wages: 6000, rentals: 200, charges: 400, old: 600 },
    ]),
    ceilings: [
      ["Ann", "Tax", "3,000.00 in all", "2027-04-05"],
      ["Cy", "Tax", "50,000.00 in all", "2027-03-15"],
      ["Di", "Tax", "3,000.00 in all", "2027-04-19"],
    ],
  })
}

test "a lowered yearly ceiling is listed only for someone who's paid again in that year"
    with scenarios {
  budget = budget_of([
    "Ann,Art,Painter,wages,2026-11-09,12,1000",
    "Bo,Art,Runner,wages,2026-11-09,4,1000",
    "Bo,Art,Runner,wages,2027-01-04,1,1000",
  ])

  rates = rates_with("from", [
    "Unemployment,4,7000,year,excluded,",
    "Unemployment,4,3000,year,excluded,2026-12-07",
  ])

  expect fringes(budget, rates, "--flat 20 --by-charge") == printed(Report {
    departments: [Row { name: "Art", wages: 17000, charges: 480, flat: 3400, old: 480 }],
    people: :several([
      Row { name: "Ann", wages: 12000, charges: 280, old: 280 },
      Row { name: "Bo", wages: 5000, charges: 200, old: 200 },
    ]),
    by_charge: ByCharge { years: [2026, 2027], rows: [("Unemployment", [320, 160])] },
    ceilings: [["Ann", "Unemployment", "3,000.00 a year", "2026-12-07, 2027-01-11"]],
  })
}
