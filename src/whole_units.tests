import ./samples { Cents }

expect nearest(1234.49) == 1234
expect nearest(999.50) == 1000
expect nearest(0.49) == 0
expect nearest(Money.units(Int.max_value())).units == Int.max_value() - 7

test "a column's amounts go to their nearest units if those add up" {
  expect column([8000, 4234.49, 999.50, 0.49, 0.51, 0.01]) == [8000, 4234, 1000, 0, 1, 0]
  expect column([]).is_empty()
}

test "otherwise the largest remainders go up, and in a tie the first" {
  expect column([10.40, 10.40]) == [11, 10]
  expect column([10.50, 10.50]) == [11, 10]
  expect column([0, 5, 1.30, 2.45, 3.20]) == [0, 5, 1, 3, 3]
  expect column([1.60, 2.55, 3.70]) == [2, 2, 4]
}

test "a column adds up, and no amount moves by a unit or overtakes another" (drawn: List<Cents>) {
  rounded = column(drawn.map(cents => Money.units(cents))).map(amount => amount.units)
  expect rounded.sum() == (drawn.sum() + 50) / 100 * 100
  for at, cents in drawn {
    expect rounded[at] % 100 == 0 and (rounded[at] - cents).abs() < 100
    for other in 0..drawn.size {
      expect drawn[other] >= cents or rounded[other] <= rounded[at]
    }
  }

  closest = drawn.map(cents => (cents + 50) / 100 * 100)
  if closest.sum() == rounded.sum() { expect rounded == closest }
}
