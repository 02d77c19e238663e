// Rounds amounts to whole dollars or pounds, in such a way that they still add up.
import graph
import ./money { Money }
import ./rules

fn odd_cents(amount: Money) -> Int { amount.units.floor_mod(100) }

fn rounded_down(amount: Money) -> Money { amount - Money.units(odd_cents(amount)) }

// A half goes up.
pub fn nearest(amount: Money) -> Money {
  claim result.units == rules.nearest_unit(amount.units)

  if odd_cents(amount) < 50 { rounded_down(amount) } else { rounded_down(amount) + 1 }
}

pub fn is_next_to(shown: Money, exact: Money) -> Bool {
  claim result == rules.is_rounded(shown, exact)

  odd_cents(shown) == 0 and (shown - exact).abs() < 1
}

// Rounds up the largest remainders, and in a tie the earliest, until the amounts reach the target.
fn by_largest_remainder(amounts: [Money], target: Money) -> List<Money> {
  proved require target.units == rules.nearest_unit(amounts.sum(amount => amount.units))
  claim result.size == amounts.size and result.sum(amount => amount.units) == target.units
  claim every at, amount in amounts { rules.is_rounded(result[at], amount) }

  var rounded = amounts.map(amount => rounded_down(amount))
  odd = amounts.map(amount => odd_cents(amount))
  var spare = (odd.sum() + 50) / 100
  order = List.filled_by(amounts.size, at => at).sorted_by(at => -odd[at])
  spec places = range_list(0, amounts.size)
  prove rounded.sum(amount => amount.units) + odd.sum() == amounts.sum(amount => amount.units)
  prove rounded.sum(amount => amount.units)
    == 100 * amounts.sum(amount => amount.units.floor_div(100))
  prove places.map(at => odd.get(at) else 0) == odd
  proof permutation_sum(order, places, at => odd.get(at) else 0)
  for done, at in order {
    invariant rounded.size == amounts.size
    invariant rounded.sum(amount => amount.units) + 100 * spare == target.units
    invariant 0 <= 100 * spare <= 50 + order[done..].sum(left => odd.get(left) else 0)
    invariant every left in order[done..] { rounded[left].units + odd[left] == amounts[left].units }
    invariant every place, amount in amounts { rules.is_rounded(rounded[place], amount) }

    prove 0 <= odd[at] < 100
    prove order[done..] == [at] + order[done + 1..]
    proof sum_join([at], order[done + 1..], left => odd.get(left) else 0)
    proof sum_le(order[done + 1..], _ => 0, left => odd.get(left) else 0)
    if spare > 0 and odd[at] > 0 {
      rounded[at] += 1
      spare -= 1
    }
  }

  rounded
}

pub fn column(amounts: [Money]) -> List<Money> {
  claim rules.rounds_column(result, amounts)

  target = nearest(amounts.sum())
  closest = amounts.map(amount => nearest(amount))
  prove closest.sum(amount => amount.units)
    == amounts.sum(amount => rules.nearest_unit(amount.units))
  if closest.sum(amount => i128(amount.units)) == target.units { return closest }
  by_largest_remainder(amounts, target)
}

// Adds each row's total at its end, and then a row of the columns' totals.
fn with_totals(cells: [List<Money>], width: Size) -> List<List<Money>> {
  rows = cells.map(row => row + [row.sum()])
  rows + [List.filled_by(width + 1, at => rows.sum(row => row[at]))]
}

// Rounding one figure the other way, which passes a unit between its row and its column.
data Move { row: Size, column: Size, change: Money, edge: (Int, Int), added_error: Int }

// Rounds the cells of a table that's added up both across and down. The grand total comes to its
// nearest unit, and every cell and other total to the unit just below or above it. There's always a
// way to do that ("controlled rounding"), and this finds the one that's off by the least in all.
pub fn grid(cells: [List<Money>], width: Size) -> List<List<Money>> {
  require cells.all(row => row.size == width)
  claim result.size == cells.size and every row in result { row.size == width }

  exact = with_totals(cells, width)
  var rounded = exact.map(row => row.map(amount => nearest(amount)))

  // Each row is a node, and then each column. A row's surplus is how far its rounded cells are
  // above its rounded total, and a column's is how far below. The totals' own row and column are
  // reversed.
  var surplus = List.filled(exact.size + width + 1, 0), moves = List<Move>()
  for row, amounts in exact {
    for column, amount in amounts {
      is_last_row = row == cells.size
      is_last_column = column == width
      sign = if is_last_row == is_last_column { 1 } else { -1 }
      column_node = exact.size + column
      units = sign * (rounded[row][column].units / 100)
      surplus[row] += units
      surplus[column_node] -= units
      if odd_cents(amount) == 0 or (is_last_row and is_last_column) { continue }

      step = if rounded[row][column] < amount { 1 } else { -1 }
      moves.push(Move {
        row,
        column,
        change: Money.units(100 * step),
        edge: if sign * step < 0 { (row, column_node) } else { (column_node, row) },
        added_error: (100 - 2 * odd_cents(amount)).abs(),
      })
    }
  }

  for move in cheapest_moves(moves, surplus) { rounded[move.row][move.column] += move.change }
  rounded[..cells.size].map(row => copy row[..width])
}

// Picks the moves that carry every surplus to a node that's short, and add the least error.
fn cheapest_moves(moves: [Move], surplus: [Int]) -> List<Move> {
  source = surplus.size
  sink = source + 1
  var edges = moves.map(move => move.edge)
  var capacities = List.filled(moves.size, u32(1)), costs = moves.map(move => u32(move.added_error))
  for node, units in surplus {
    edges.push(if units > 0 { (source, node) } else { (node, sink) })
    capacities.push(u32(units.abs()))
    costs.push(0)
  }

  network = graph.Network.from_edges(sink + 1, edges) else panic("each edge joins two of the nodes")
  flow = network.min_cost_flow(source, sink, capacities, costs, Int.max_value())
  var chosen = List<Move>()
  for at, move in moves {
    if flow.edge_flows[at] > 0 { chosen.push(move) }
  }

  chosen
}
