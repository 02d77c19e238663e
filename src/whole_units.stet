// Rounds amounts to whole dollars or pounds, in such a way that they still add up.
import graph
import ./money { Money }

fn odd_cents(amount: Money) -> Int { amount.units.floor_mod(100) }

fn rounded_down(amount: Money) -> Money { amount - Money.units(odd_cents(amount)) }

// A half goes up.
pub fn nearest(amount: Money) -> Money {
  if odd_cents(amount) < 50 { rounded_down(amount) } else { rounded_down(amount) + 1 }
}

// The amounts add up to the nearest whole unit to their total. The largest remainders go up, and in
// a tie the earliest, so each amount goes to its own nearest unit whenever those add up.
pub fn column(amounts: [Money]) -> List<Money> {
  var rounded = amounts.map(amount => rounded_down(amount))
  var spare = nearest(amounts.sum()) - rounded.sum()
  for at in List.filled_by(amounts.size, at => at).sorted_by(at => -odd_cents(amounts[at])) {
    if spare > 0 {
      rounded[at] += 1
      spare -= 1
    }
  }

  rounded
}

// Adds each row's total at its end, and then a row of the columns' totals.
fn with_totals(cells: [List<Money>], width: Size) -> List<List<Money>> {
  rows = cells.map(row => row + [row.sum()])
  rows + [List.filled_by(width + 1, at => rows.sum(row => row[at]))]
}

// Rounding one figure the other way, which passes a unit between its row and its column.
data Move { row: Size, column: Size, change: Money, edge: (Int, Int), added_error: Int }

// Rounds the cells of a table that's added up both across and down. The grand total comes to its
// nearest unit, and every cell and other total to the unit just below or above it. There's always a
// way to do that ("controlled rounding"), and this finds the one that's off by the least in all.
pub fn grid(cells: [List<Money>], width: Size) -> List<List<Money>> {
  require cells.all(row => row.size == width)

  exact = with_totals(cells, width)
  var rounded = exact.map(row => row.map(amount => nearest(amount)))

  // Each row is a node, and then each column. A row's surplus is how far its rounded cells are
  // above its rounded total, and a column's is how far below. The totals' own row and column are
  // reversed.
  var surplus = List.filled(exact.size + width + 1, 0), moves = List<Move>()
  for row, amounts in exact {
    for column, amount in amounts {
      is_last_row = row == cells.size
      is_last_column = column == width
      sign = if is_last_row == is_last_column { 1 } else { -1 }
      column_node = exact.size + column
      units = sign * (rounded[row][column].units / 100)
      surplus[row] += units
      surplus[column_node] -= units
      if odd_cents(amount) == 0 or (is_last_row and is_last_column) { continue }

      step = if rounded[row][column] < amount { 1 } else { -1 }
      moves.push(Move {
        row,
        column,
        change: Money.units(100 * step),
        edge: if sign * step < 0 { (row, column_node) } else { (column_node, row) },
        added_error: (100 - 2 * odd_cents(amount)).abs(),
      })
    }
  }

  for move in cheapest_moves(moves, surplus) { rounded[move.row][move.column] += move.change }
  rounded[..cells.size].map(row => copy row[..width])
}

// Picks the moves that carry every surplus to a node that's short, and add the least error.
fn cheapest_moves(moves: [Move], surplus: [Int]) -> List<Move> {
  source = surplus.size
  sink = source + 1
  var edges = moves.map(move => move.edge)
  var capacities = List.filled(moves.size, u32(1)), costs = moves.map(move => u32(move.added_error))
  for node, units in surplus {
    edges.push(if units > 0 { (source, node) } else { (node, sink) })
    capacities.push(u32(units.abs()))
    costs.push(0)
  }

  network = graph.Network.from_edges(sink + 1, edges) else panic("each edge joins two of the nodes")
  flow = network.min_cost_flow(source, sink, capacities, costs, Int.max_value())
  var chosen = List<Move>()
  for at, move in moves {
    if flow.edge_flows[at] > 0 { chosen.push(move) }
  }

  chosen
}
