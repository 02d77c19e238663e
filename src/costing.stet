// Works out every person's charges, and adds them up for the departments and the production.
import ./budget { Line }
import ./ceilings
import ./lemmas
import ./money { Money }
import ./names
import ./rates { Charge }
import ./rules
import ./tax_years { YearStart }
import ./weeks { Week }

// The weeks in which a person's pay reaches a charge's ceiling. There's at least one.
pub data Reached { person: Text, charge: Charge, weeks: List<Week> }

pub data Costing {
  total: Money = 0,
  by_person: Map<Text, Money> = Map(),
  by_department: Map<Text, Money> = Map(),  // A department that owes nothing may be left out.
  by_charge: List<Map<Int, Money>>,         // For each charge, what's owed in each tax year.
  reached: List<Reached> = [],
}

// The departments' shares, the people's charges and the charges' years each add up to the total.
pub spec fn Costing.is_balanced(self) -> Bool {
  rules.cents_in(@by_department) == @total.units
    and rules.cents_in(@by_person) == @total.units
    and @by_charge.sum(by_year => rules.cents_in(by_year)) == @total.units
}

pub spec fn Costing.has_only_names_in(self, lines: [Line]) -> Bool {
  (every person, _ in @by_person { lines.any(line => line.person == person) })
    and rules.are_departments_in(@by_department, lines)
}

// Each of these people owes what the rules say.
spec fn Costing.is_owed_by_each_person(
  self,
  lines: [Line],
  charges: [Charge],
  year_start: YearStart,
) -> Bool {
  every person, amount in @by_person {
    amount.units == rules.owed_by(person, lines, charges, year_start)
  }
}

// Each department bears its own part of what these people owe.
spec fn Costing.is_fairly_shared(
  self,
  lines: [Line],
  charges: [Charge],
  year_start: YearStart,
) -> Bool {
  every department: Text {
    rules.borne_by(department, @by_person.keys(), lines, charges, year_start, :down)
      <= rules.cents_for(department, @by_department)
      <= rules.borne_by(department, @by_person.keys(), lines, charges, year_start, :up)
  }
}

pub spec fn Costing.has_only_years_in(self, lines: [Line], year_start: YearStart) -> Bool {
  every by_year in @by_charge { rules.are_years_in(by_year, lines, year_start) }
}

// Each charge has what these people owe under it, in each tax year.
spec fn Costing.is_split_by_year(
  self,
  lines: [Line],
  charges: [Charge],
  year_start: YearStart,
) -> Bool {
  @by_charge.size == charges.size and every at, charge in charges {
    every year: Int {
      rules.cents_for(year, @by_charge[at])
        == rules.owed_by_all(year, @by_person.keys(), lines, charge, year_start)
    }
  }
}

// The charges that are listed for a person.
pub spec fn charges_listed(reached: [Reached], person: Str) -> [Charge] {
  reached.filter(found => found.person == person).map(found => found.charge)
}

// Each ceiling that one of these people reaches is listed once, with its weeks, and no other is.
spec fn Costing.lists_ceilings_reached(
  self,
  lines: [Line],
  charges: [Charge],
  year_start: YearStart,
) -> Bool {
  (every person: Text {
    charges_listed(@reached, person)
      == if @by_person.has(person) {
        rules.charges_reached(rules.lines_of(person, lines), charges, year_start)
      } else {
        []
      }
  })
    and every found in @reached {
      own_lines = rules.lines_of(found.person, lines)
      rules.are_weeks_reached(found.weeks, own_lines, found.charge, year_start)
    }
}

// The next three say what a costing has gained, since `before`, from one person's lines.
spec fn Costing.gains_shares(
  self,
  before: Costing,
  own_lines: [Line],
  charges: [Charge],
  year_start: YearStart,
) -> Bool {
  every department: Text {
    rules.shares(department, own_lines, charges, year_start, :down)
      <= rules.cents_for(department, @by_department)
        - rules.cents_for(department, before.by_department)
      <= rules.shares(department, own_lines, charges, year_start, :up)
  }
}

// The first charges gain what's owed in each year, and the rest gain nothing.
spec fn Costing.gains_years(
  self,
  before: Costing,
  own_lines: [Line],
  first_charges: [Charge],
  year_start: YearStart,
) -> Bool {
  @by_charge.size == before.by_charge.size
    and (every at, by_year in @by_charge {
      every year: Int {
        rules.cents_for(year, by_year)
          == rules.cents_for(year, before.by_charge[at])
            + if at < first_charges.size {
              rules.owed_in_year(year, own_lines, first_charges[at], year_start)
            } else {
              0
            }
      }
    })
    and every at, by_year in @by_charge {
      every year, _ in by_year {
        before.by_charge[at].has(year)
          or own_lines.any(line => rules.has_a_week_in(year, line, year_start))
      }
    }
}

spec fn Costing.gains_ceilings_reached(
  self,
  before: Costing,
  person: Str,
  own_lines: [Line],
  charges: [Charge],
  year_start: YearStart,
) -> Bool {
  (every name: Text {
    charges_listed(@reached, name)
      == charges_listed(before.reached, name)
        + if name == person { rules.charges_reached(own_lines, charges, year_start) } else { [] }
  })
    and every found in @reached {
      before.reached.has(found)
        or (found.person == person
          and rules.are_weeks_reached(found.weeks, own_lines, found.charge, year_start))
    }
}

fn add_shares<K: Key + Copy + Owned>(edit totals: Map<K, Money>, shares: Map<K, Money>) {
  claim rules.cents_in(totals) == rules.cents_in(old totals) + rules.cents_in(shares)
  claim every key: K {
    rules.cents_for(key, totals) == rules.cents_for(key, old totals) + rules.cents_for(key, shares)
  }

  claim every key, _ in totals { (old totals).has(key) or shares.has(key) }

  entries = shares.entry_list()
  for at, entry in entries {
    invariant rules.cents_in(totals)
      == rules.cents_in(old totals) + entries[..at].sum(done => done.value.units)
    invariant every done in entries[..at] {
      rules.cents_for(done.key, totals) == rules.cents_for(done.key, old totals) + done.value.units
    }

    invariant every key: K {
      entries[..at].any(done => done.key == key)
        or rules.cents_for(key, totals) == rules.cents_for(key, old totals)
    }

    totals.get_or_insert(entry.key, 0) += entry.value
  }
}

fn Costing.add_person(
  edit self,
  person: Str,
  own_lines: [Line],
  charges: [Charge],
  year_start: YearStart,
) {
  proved require @is_balanced() and not @by_person.has(person)
  proved require @by_charge.size == charges.size
  claim @is_balanced()
  claim @by_person.get(person) is some(amount)
    and amount.units == charges.sum(charge => rules.owed(own_lines, charge, year_start))
  claim every other: Text {
    other == person or @by_person.get(other) == (old @by_person).get(other)
  }

  claim @by_person.keys() == (old @by_person).keys() + [person]
  claim @gains_shares(old self, own_lines, charges, year_start)
  claim every department, _ in @by_department {
    (old @by_department).has(department) or own_lines.any(line => line.department == department)
  }

  claim @gains_years(old self, own_lines, charges, year_start)
  claim @gains_ceilings_reached(old self, person, own_lines, charges, year_start)

  var owed: Money = 0
  for at, charge in charges {
    invariant owed.units == charges[..at].sum(done => rules.owed(own_lines, done, year_start))
    invariant @by_charge.sum(by_year => rules.cents_in(by_year)) == @total.units + owed.units
    invariant @gains_shares(old self, own_lines, charges[..at], year_start)
    invariant @gains_years(old self, own_lines, charges[..at], year_start)
    invariant @gains_ceilings_reached(old self, person, own_lines, charges[..at], year_start)

    assessment = ceilings.assess(own_lines, charge, year_start)
    owed += assessment.total
    add_shares(edit @by_department, assessment.by_department)
    add_shares(edit @by_charge[at], assessment.by_year)
    prove assessment.weeks_reached.is_empty()
      or rules.reaches_ceiling(own_lines, charge, year_start, assessment.weeks_reached[0])
    prove assessment.weeks_reached.is_empty()
      != rules.ever_reaches_ceiling(own_lines, charge, year_start)
    if not assessment.weeks_reached.is_empty() {
      @reached.push(Reached { person, charge, weeks: assessment.weeks_reached })
    }
  }

  @by_person[person] = owed
  @total += owed
}

pub fn cost(lines: [Line], charges: [Charge], year_start: YearStart = YearStart {}) -> Costing {
  // Everyone in the budget is costed, and nobody else is.
  claim every person: Text {
    result.by_person.has(person) == lines.any(line => line.person == person)
  }

  claim result.is_owed_by_each_person(lines, charges, year_start)
  claim result.is_balanced() and result.has_only_names_in(lines)
  claim result.is_fairly_shared(lines, charges, year_start)
  claim result.is_split_by_year(lines, charges, year_start)
  claim result.has_only_years_in(lines, year_start)
  claim result.lists_ceilings_reached(lines, charges, year_start)

  // Sorting keeps the order of the budget's lines from deciding which department gets an odd cent.
  sorted = lines.sorted_by(line => names.key_of(line.department))
  var costing = Costing { by_charge: List.filled(charges.size, Map()) }
  lines_by_person = sorted.group_by(line => line.person)
  for person, own_lines in lines_by_person {
    invariant costing.is_owed_by_each_person(lines, charges, year_start)
    invariant costing.is_balanced()
    invariant rules.are_departments_in(costing.by_department, lines)
    invariant costing.is_fairly_shared(lines, charges, year_start)
    invariant costing.is_split_by_year(lines, charges, year_start)
    invariant costing.has_only_years_in(lines, year_start)
    invariant costing.lists_ceilings_reached(lines, charges, year_start)
    invariant every name: Text {
      costing.by_person.has(name) == (lines_by_person.has(name) and not _rest.has(name))
    }

    proof lemmas.order_is_ignored(person, sorted, lines, charges, year_start)
    prove identical(own_lines, sorted.filter(line => line.person == person))
    prove charges.sum(charge => rules.owed(own_lines, charge, year_start))
      == rules.owed_by(person, sorted, charges, year_start)
    costing.add_person(person, own_lines, charges, year_start)
  }

  costing
}
