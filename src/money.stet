// Exact amounts and percentages.
import ./rules

pub type Money = Decimal(2)
pub type Amount = Money where it >= 0

pub type FourPlaces = Decimal(4)
pub type Percent = FourPlaces where 0 <= it <= 100

// An amount that hasn't been rounded, in millionths of a cent.
pub type Unrounded = i128 where it >= 0

pub fn exact_percent_of(amount: Amount, percent: Percent) -> Unrounded {
  i128(amount.units) * percent.units
}

// Rounds to the nearest cent, and half a cent goes up.
pub fn rounded(exact: Unrounded) -> Amount {
  claim result.units == rules.rounded(exact)

  Money.units(Int((exact + 500_000) / 1_000_000))
}

pub fn percent_of(amount: Amount, percent: Percent) -> Amount {
  claim result.units == rules.rounded_percent(amount.units, percent)

  rounded(exact_percent_of(amount, percent))
}

expect percent_of(1000, 6.2) == 62
expect percent_of(0.10, 5) == 0.01
expect percent_of(0.09, 5) == 0
expect percent_of(Money.units(Int.max_value()), 100).units == Int.max_value()
