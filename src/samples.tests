// Short ways to write lines and charges in tests, and small ones for tests to generate.
import ./budget { Kind, Line }
import ./money { Amount, Money, Percent }
import ./rates { Charge, Limit, Rate }
import ./tax_years { YearStart }
import ./weeks { Week }

pub fn wages(person: Str, department: Str, first_week: Week, last_week: Week, pay: Amount) -> Line {
  Line { person, department, job: "", kind: :wages, first_week, last_week, weekly_pay: pay }
}

pub type Ceiling = unlimited | weekly(Limit) | yearly(Limit) | production(Limit)

// A charge with one rate, which is always in force.
pub fn charge(percent: Percent, ceiling: Ceiling) -> Charge {
  match ceiling {
    :unlimited => changing(none, [Rate { percent }])
    :weekly(limit) => changing(:week, [Rate { percent, ceiling: limit }])
    :yearly(limit) => changing(:year, [Rate { percent, ceiling: limit }])
    :production(limit) => changing(:production, [Rate { percent, ceiling: limit }])
  }
}

pub fn changing(per: rates.Period?, rates_given: [Rate]) -> Charge {
  Charge { name: "Pension", rates: rates_given, per, includes_rentals: false }
}

pub fn rate(first_week: Week?, percent: Percent, ceiling: Limit? = none) -> Rate {
  Rate { first_week, percent, ceiling }
}

// Few names, few weeks and small amounts make lines overlap, reach ceilings and need rounding.
pub type Person = ann | bo
pub type Department = art | camera | props
pub type Union = crew | guild
pub type Cents = Int where 0 <= it <= 3000
pub type Few = Int where 0 <= it <= 4

pub data SmallLine {
  person: Person,
  department: Department,
  kind: Kind,
  first_week: Few,
  more_weeks: Few,
  cents: Cents,
  union: Union?,
}

pub type Period = never_stops | week | year | production

pub data SmallCharge {
  percent: Percent,
  period: Period,
  cents: Cents,
  includes_rentals: Bool,
  union: Union?,
}

pub fn SmallLine.line(self) -> Line {
  last_week = @first_week + @more_weeks
  Line {
    ..wages(@person.name, @department.name, @first_week, last_week, Money.units(@cents)),
    kind: @kind,
    union: @union.map(union => Text(union.name)),
  }
}

pub fn SmallCharge.charge(self) -> Charge {
  ceiling: Ceiling = match @period {
    :never_stops => :unlimited
    :week => :weekly(Money.units(@cents + 1))
    :year => :yearly(Money.units(4 * @cents + 1))
    :production => :production(Money.units(4 * @cents + 1))
  }

  Charge {
    ..charge(@percent, ceiling),
    includes_rentals: @includes_rentals,
    union: @union.map(union => Text(union.name)),
  }
}

pub type SmallWeek = Int where 0 <= it <= 9

pub data SmallChange { week: SmallWeek, percent: Percent, cents: Cents }

// A charge that may start late, and whose other rows come in any order.
pub data DatedCharge { first: SmallCharge, starts: Few?, changes: List<SmallChange> }

// Leaves out a change in a week that already has a row, since the rates refuse that.
pub fn DatedCharge.rows(self) -> List<(Week?, SmallCharge)> {
  var rows: List<(Week?, SmallCharge)> = [(@starts.map(week => Week(week)), @first)]
  for change in @changes {
    if rows.any(row => row.0 == change.week) { continue }
    rows.push((change.week, SmallCharge { ..@first, percent: change.percent, cents: change.cents }))
  }

  rows
}

pub fn DatedCharge.charge(self) -> Charge {
  rates_given = @rows().map(((first_week, row)) => Rate { ..row.charge().rates[0], first_week })
  Charge { ..@first.charge(), rates: rates_given }
}

// A tax year that starts on one of the first 59 days of the year, which the generated weeks cover.
pub type DaysIn = Int where 0 <= it < 59

pub fn year_start(days: DaysIn) -> YearStart {
  if days < 31 { YearStart { day: days + 1 } } else { YearStart { month: 2, day: days - 30 } }
}
