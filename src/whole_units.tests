import ./samples { Cents, Few }

expect nearest(1234.49) == 1234
expect nearest(999.50) == 1000
expect nearest(0.49) == 0
expect nearest(Money.units(Int.max_value())).units == Int.max_value() - 7

test "a column's amounts go to their nearest units if those add up" {
  expect column([8000, 4234.49, 999.50, 0.49, 0.51, 0.01]) == [8000, 4234, 1000, 0, 1, 0]
  expect column([]).is_empty()
}

test "otherwise the largest remainders go up, and in a tie the first" {
  expect column([10.40, 10.40]) == [11, 10]
  expect column([10.50, 10.50]) == [11, 10]
  expect column([0, 5, 1.30, 2.45, 3.20]) == [0, 5, 1, 3, 3]
  expect column([1.60, 2.55, 3.70]) == [2, 2, 4]
}

test "a column adds up, and no amount moves by a unit or overtakes another" (drawn: List<Cents>) {
  rounded = column(drawn.map(cents => Money.units(cents))).map(amount => amount.units)
  expect rounded.sum() == (drawn.sum() + 50) / 100 * 100
  for at, cents in drawn {
    expect rounded[at] % 100 == 0 and (rounded[at] - cents).abs() < 100
    for other in 0..drawn.size {
      expect drawn[other] >= cents or rounded[other] <= rounded[at]
    }
  }

  closest = drawn.map(cents => (cents + 50) / 100 * 100)
  if closest.sum() == rounded.sum() { expect rounded == closest }
}

test "a grid's cells go to their nearest units if those add up both ways" {
  expect grid([[500, 500], [300.15, 360.18]], 2) == [[500, 500], [300, 360]]
  expect grid([[0.50, 0], [0, 2]], 2) == [[1, 0], [0, 2]]
  expect grid([], 2).is_empty() and grid([[]], 0) == [[]]
}

test "otherwise a grid's cells give way, so that no total is out by a unit" {
  expect grid([[0.50, 0], [0, 1.99]], 2) == [[0, 0], [0, 2]]

  // Rounding each row by itself would give the first column 4.
  rounded = grid(List.filled(4, [0.50, 0.50]), 2)
  expect rounded.all(row => row.sum() == 1) and rounded.sum(row => row[0]) == 2
}

// The cells, each row's total, each column's total, and last the grand total.
fn figures(cells: [List<Int>], width: Size) -> List<Int> {
  cells.flat_map(row => row)
    + cells.map(row => row.sum())
    + List.filled_by(width, at => cells.sum(row => row[at]))
    + [cells.sum(row => row.sum())]
}

// How far the rounded figures are off in all, or none if that rounding isn't allowed.
fn error_of(rounded: [List<Int>], exact: [List<Int>], width: Size) -> Int? {
  shown = figures(rounded, width)
  owed = figures(exact, width)
  errors = List.filled_by(owed.size, at => (shown[at] - owed[at]).abs())
  if shown.any(cents => cents % 100 != 0) or errors.any(cents => cents >= 100) { return none }
  if shown.last() != owed.last().map(cents => (cents + 50) / 100 * 100) { return none }
  errors.sum()
}

fn grid_in_cents(exact: [List<Int>], width: Size) -> List<List<Int>> {
  grid(exact.map(row => row.map(cents => Money.units(cents))), width)
    .map(row => row.map(amount => amount.units))
}

type UpToThree = Int where 0 <= it <= 3

// Steps of 25 and 50 cents make halves and ties.
test "a grid is rounded as well as by trying every way" (
  drawn: [Cents; 12],
  height: Few,
  width: UpToThree,
) {
  step = each(1, 25, 50)
  exact = List.filled_by(height, row => List.filled_by(width, at => step * drawn[3 * row + at]))
  errors = List.filled_by(1 << (height * width), ups => {
    tried = List.filled_by(height, row => List.filled_by(width, at => {
      100 * (exact[row][at] / 100 + ((ups >> (row * width + at)) & 1))
    }))

    error_of(tried, exact, width)
  })

  least = errors.filter_map(error => error).min() else panic("there's always a way")
  rounded = grid_in_cents(exact, width)
  expect error_of(rounded, exact, width) == least

  closest = exact.map(row => row.map(cents => (cents + 50) / 100 * 100))
  if figures(closest, width) == figures(exact, width).map(cents => (cents + 50) / 100 * 100) {
    expect rounded == closest
  }
}

test "a larger grid has every figure within a unit" (drawn: List<[Cents; 7]>) {
  step = each(1, 50)
  exact = drawn.map(row => List.filled_by(7, at => step * row[at]))
  expect error_of(grid_in_cents(exact, 7), exact, 7) is not none
}
