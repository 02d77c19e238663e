// The figures in the report's tables, which set the capped charges beside the two older estimates.
import ./budget { Kind, Line }
import ./costing { Costing }
import ./lemmas
import ./money { Amount, Money, Percent, percent_of }
import ./names
import ./rules
import ./whole_units

pub data Row { name: Text, wages: Money, rentals: Money, charges: Money, estimate: Money }

pub type Comparison { pub readonly rows: List<Row>, pub readonly total_row: Row }
  // Every column adds up to the total row's figure.
  claim @rows.sum(row => row.wages.units) == @total_row.wages.units
  claim @rows.sum(row => row.rentals.units) == @total_row.rentals.units
  claim @rows.sum(row => row.charges.units) == @total_row.charges.units
  claim @rows.sum(row => row.estimate.units) == @total_row.estimate.units

  // No department or person can be taken for the total.
  claim every row in @rows { names.key_of(row.name) != names.key_of(@total_row.name) }

pub spec fn Row.is_whole(self) -> Bool {
  rules.is_whole(@wages.units)
    and rules.is_whole(@rentals.units)
    and rules.is_whole(@charges.units)
    and rules.is_whole(@estimate.units)
}

spec fn Comparison.rounds(self, exact: Comparison, column: fn(Row) -> Money) -> Bool {
  rules.rounds_column(@rows.map(row => column(row)), exact.rows.map(row => column(row)))
    and column(@total_row).units == rules.nearest_unit(column(exact.total_row).units)
}

pub fn Comparison.in_whole_units(self) -> Comparison {
  claim result.rows.size == @rows.size and result.total_row.name == @total_row.name
  claim every at, row in result.rows { row.name == @rows[at].name }
  claim result.total_row.is_whole() and every row in result.rows { row.is_whole() }
  claim result.rounds(self, row => row.wages) and result.rounds(self, row => row.rentals)
  claim result.rounds(self, row => row.charges) and result.rounds(self, row => row.estimate)

  // The charges are rounded by themselves, so an estimate never moves one.
  claim result.rows.map(row => row.charges) == whole_units.column(@rows.map(row => row.charges))

  wages = whole_units.column(@rows.map(row => row.wages))
  rentals = whole_units.column(@rows.map(row => row.rentals))
  charges = whole_units.column(@rows.map(row => row.charges))
  estimates = whole_units.column(@rows.map(row => row.estimate))
  rows = List.filled_by(@rows.size, at => Row {
    name: @rows[at].name,
    wages: wages[at],
    rentals: rentals[at],
    charges: charges[at],
    estimate: estimates[at],
  })

  prove rows.map(row => row.wages) == wages
  prove rows.map(row => row.rentals) == rentals
  prove rows.map(row => row.charges) == charges
  prove rows.map(row => row.estimate) == estimates
  total_row = Row {
    name: @total_row.name,
    wages: whole_units.nearest(@total_row.wages),
    rentals: whole_units.nearest(@total_row.rentals),
    charges: whole_units.nearest(@total_row.charges),
    estimate: whole_units.nearest(@total_row.estimate),
  }

  Comparison { rows, total_row }
}

// What the budget and the old function say about a department or a person.
data Account { name: Text, wages: Money = 0, rentals: Money = 0, old_charges: Money = 0 }

spec fn pay_of(name: Str, kind: Kind, lines: [Line], name_of: fn(Line) -> Text) -> Int {
  lines.sum(line => {
    if name_of(line) == name and line.kind == kind {
      line.weekly_pay.units * (line.last_week - line.first_week + 1)
    } else {
      0
    }
  })
}

spec fn old_charges_of(
  name: Str,
  lines: [Line],
  old_charges: [Amount],
  name_of: fn(Line) -> Text,
) -> Int {
  range_list(0, min(lines.size, old_charges.size))
    .sum(at => if name_of(lines[at]) == name { old_charges[at].units } else { 0 })
}

spec fn Account.sums_up(
  self,
  lines: [Line],
  old_charges: [Amount],
  name_of: fn(Line) -> Text,
) -> Bool {
  @wages.units == pay_of(@name, :wages, lines, name_of)
    and @rentals.units == pay_of(@name, :rental, lines, name_of)
    and @old_charges.units == old_charges_of(@name, lines, old_charges, name_of)
}

// `old_charges` has an amount for each line. The accounts are returned in order of name.
fn accounts(lines: [Line], old_charges: [Amount], name_of: fn(Line) -> Text) -> List<Account> {
  require old_charges.size == lines.size
  claim result.all_distinct(account => account.name)
  claim every name: Text {
    result.any(account => account.name == name) == lines.any(line => name_of(line) == name)
  }

  claim every account in result { account.sums_up(lines, old_charges, name_of) }

  var by_name = Map<Text, Account>()
  for at, line in lines {
    invariant every known: Text {
      by_name.has(known) == lines[..at].any(done => name_of(done) == known)
    }

    invariant every known, account in by_name {
      account.name == known and account.sums_up(lines[..at], old_charges, name_of)
    }

    name = name_of(line)
    edit account = by_name.get_or_insert(name, Account { name })
    account.old_charges += old_charges[at]
    match line.kind {
      :wages => account.wages += line.total_pay()
      :rental => account.rentals += line.total_pay()
    }
  }

  by_name.values().sorted_by(account => names.key_of(account.name))
}

// There's one row for each name in the budget, with its own pay and charges.
spec fn Comparison.lists(
  self,
  lines: [Line],
  name_of: fn(Line) -> Text,
  charges_by_name: Map<Text, Money>,
) -> Bool {
  @rows.all_distinct(row => row.name)
    and (every name: Text {
      @rows.any(row => row.name == name) == lines.any(line => name_of(line) == name)
    })
    and every row in @rows {
      row.wages.units == pay_of(row.name, :wages, lines, name_of)
        and row.rentals.units == pay_of(row.name, :rental, lines, name_of)
        and row.charges.units == rules.cents_for(row.name, charges_by_name)
    }
}

fn comparison(
  accounts_shown: [Account],
  charges_by_name: Map<Text, Money>,
  total: Money,
  estimate_for: fn(Account) -> Money,
) -> Comparison {
  proved require accounts_shown.all_distinct(account => account.name)
  proved require every name, _ in charges_by_name {
    accounts_shown.any(account => account.name == name)
  }

  proved require rules.cents_in(charges_by_name) == total.units
  claim result.total_row.charges == total
  claim result.rows.size == accounts_shown.size
  claim every at, row in result.rows {
    account = accounts_shown[at]
    row.name == account.name
      and row.wages == account.wages
      and row.rentals == account.rentals
      and row.charges.units == rules.cents_for(account.name, charges_by_name)
      and row.estimate == estimate_for(account)
  }

  rows = accounts_shown.map(account => Row {
    name: account.name,
    wages: account.wages,
    rentals: account.rentals,
    charges: charges_by_name.get(account.name) else 0,  // It's left out if it owes nothing.
    estimate: estimate_for(account),
  })

  total_row = Row {
    name: names.for_total_row(rows.map(row => row.name)),
    wages: rows.sum(row => row.wages),
    rentals: rows.sum(row => row.rentals),
    charges: total,
    estimate: rows.sum(row => row.estimate),
  }

  proof lemmas.lookups_add_up(rows, row => row.name, charges_by_name)
  Comparison { rows, total_row }
}

pub data Comparisons { against_flat: Comparison, against_old: Comparison, people: Comparison }

pub fn compare(
  lines: [Line],
  capped: Costing,
  old_charges: [Amount],
  flat: Percent,
) -> Comparisons {
  require old_charges.size == lines.size
  proved require capped.is_balanced() and capped.has_only_names_in(lines)

  // Neither estimate has any part in what's charged.
  claim result.against_flat.lists(lines, line => line.department, capped.by_department)
  claim result.against_old.lists(lines, line => line.department, capped.by_department)
  claim result.people.lists(lines, line => line.person, capped.by_person)
  claim result.against_flat.total_row.charges
    == result.against_old.total_row.charges
    == result.people.total_row.charges
    == capped.total

  claim every row in result.against_flat.rows {
    row.estimate.units == rules.rounded_percent(row.wages.units, flat)
  }

  claim every row in result.against_old.rows {
    row.estimate.units == old_charges_of(row.name, lines, old_charges, line => line.department)
  }

  claim every row in result.people.rows {
    row.estimate.units == old_charges_of(row.name, lines, old_charges, line => line.person)
  }

  departments = accounts(lines, old_charges, line => line.department)
  people = accounts(lines, old_charges, line => line.person)
  prove every name, _ in capped.by_department {
    departments.any(account => account.name == name)
  } by {
    prove lines.any(line => line.department == name)
  }

  prove every name, _ in capped.by_person { people.any(account => account.name == name) } by {
    prove lines.any(line => line.person == name)
  }

  Comparisons {
    against_flat: comparison(
      departments,
      capped.by_department,
      capped.total,
      account => percent_of(account.wages, flat),
    ),
    against_old: comparison(
      departments,
      capped.by_department,
      capped.total,
      account => account.old_charges,
    ),
    people: comparison(people, capped.by_person, capped.total, account => account.old_charges),
  }
}
