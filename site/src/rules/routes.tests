type SmallBar = Int where 0 <= it < 4
type SmallCount = Int where 1 <= it <= 6

// Tries every route, one move at a time.
fn slow_cost(moves: [Move], start: Int, count: Int) -> Int? {
  if count == 1 {
    return if start == 3 { 0 } else { none }
  }

  onward = moves.filter(move => move.from == start)
  onward
    .filter_map(move => slow_cost(moves, move.to, count - 1).map(rest => rest + move.cost))
    .min()
}

fn cost_of(moves: [Move], bars: [BarIndex]) -> Int {
  var total = 0
  for i in 1..bars.size {
    ways = moves.filter(move => move.from == bars[i - 1] and move.to == bars[i])
    total += ways.map(move => move.cost).min() else panic("the route makes a move that isn't there")
  }

  total
}

test "the route is the cheapest of all that there are" (
  jumps: [(SmallBar, SmallBar, u8); 5],
  count: SmallCount,
) {
  var moves = jumps.map(((from, to, cost)) => Move { from, to, cost })
  for from in 0..3 { moves.push(Move { from, to: from + 1, cost: 0 }) }

  routes = Routes(moves, 3, count)
  expect routes.cost(0, count) == slow_cost(moves, 0, count)
  if routes.cost(0, count) is some(cost) {
    expect cost_of(moves, routes.cheapest(0, count)) == cost
  }
}
