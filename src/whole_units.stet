// Rounds amounts to whole dollars or pounds, in such a way that they still add up.
import ./money { Money }

fn odd_cents(amount: Money) -> Int { amount.units.floor_mod(100) }

fn rounded_down(amount: Money) -> Money { amount - Money.units(odd_cents(amount)) }

// A half goes up.
pub fn nearest(amount: Money) -> Money {
  if odd_cents(amount) < 50 { rounded_down(amount) } else { rounded_down(amount) + 1 }
}

// The amounts add up to the nearest whole unit to their total. The largest remainders go up, and in
// a tie the earliest, so each amount goes to its own nearest unit whenever those add up.
pub fn column(amounts: [Money]) -> List<Money> {
  var rounded = amounts.map(amount => rounded_down(amount))
  var spare = nearest(amounts.sum()) - rounded.sum()
  for at in List.filled_by(amounts.size, at => at).sorted_by(at => -odd_cents(amounts[at])) {
    if spare > 0 {
      rounded[at] += 1
      spare -= 1
    }
  }

  rounded
}
