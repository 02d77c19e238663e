// Short ways to write lines and charges in tests.
import ./budget { Line }
import ./money { Amount, Percent }
import ./rates { Ceiling, Charge }
import ./weeks { Week }

pub fn wages(person: Str, department: Str, first_week: Week, last_week: Week, pay: Amount) -> Line {
  Line { person, department, job: "", kind: :wages, first_week, last_week, weekly_pay: pay }
}

pub fn charge(percent: Percent, ceiling: Ceiling) -> Charge {
  Charge { name: "Pension", percent, ceiling, includes_rentals: false }
}
