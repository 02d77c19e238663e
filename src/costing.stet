// Works out every person's charges, and adds them up for the departments and the production.
import unicode
import ./budget { Line }
import ./ceilings
import ./money { Money }
import ./rates { Charge }
import ./weeks { Week }

// The weeks in which a person's pay reaches a charge's ceiling. There's at least one.
pub data Reached { person: Text, charge: Charge, weeks: List<Week> }

pub data Costing {
  total: Money = 0,
  by_person: Map<Text, Money> = Map(),
  by_department: Map<Text, Money> = Map(),  // A department that owes nothing may be left out.
  reached: List<Reached> = [],
}

fn Costing.add_person(edit self, person: Str, own_lines: [Line], charges: [Charge]) {
  var owed: Money = 0
  for charge in charges {
    assessment = ceilings.assess(own_lines, charge)
    owed += assessment.total
    for department, share in assessment.by_department {
      @by_department.get_or_insert(department, 0) += share
    }

    if not assessment.weeks_reached.is_empty() {
      @reached.push(Reached { person, charge, weeks: assessment.weeks_reached })
    }
  }

  @by_person[person] = owed
  @total += owed
}

pub fn cost(lines: [Line], charges: [Charge]) -> Costing {
  // Sorting keeps the order of the budget's lines from deciding which department gets an odd cent.
  sorted = lines.sorted_by(line => unicode.name_key(line.department))
  var costing = Costing {}
  for person, own_lines in sorted.group_by(line => line.person) {
    costing.add_person(person, own_lines, charges)
  }

  costing
}
