// Finds the cheapest way to reach a tune's last bar in exactly so many moves. It works backward
// from that bar, and keeps a row of answers for each number of moves.
import ./timeline { max_length }
import ./tune { BarIndex, max_bars }

pub data Move { from: BarIndex, to: BarIndex, cost: u16 }

// The first move of the cheapest route from some bar, and what the whole route costs.
data Leg { next: BarIndex, cost: Int }

// `rows[n][bar]` is none if no route of n moves leads from that bar to the goal.
pub type Routes { pub readonly moves: List<Move>, pub readonly goal: BarIndex, rows: List<Row> }
  claim @rows.size >= 1
  claim every bar in 0..max_bars { (@rows[0][bar] is not none) == (bar == @goal) }
  claim every n in 1..@rows.size { follows(@moves, @rows[n], @rows[n - 1]) }

type Row = List<Leg?> where it.size == max_bars

pub spec fn has_move(moves: [Move], from: Int, to: Int) -> Bool {
  moves.any(move => move.from == from and move.to == to)
}

pub spec fn is_route(moves: [Move], goal: Int, bars: [BarIndex]) -> Bool {
  bars.size >= 1
    and bars[bars.size - 1] == goal
    and every i in 1..bars.size { has_move(moves, bars[i - 1], bars[i]) }
}

// Each leg of `row` is a move onto a leg of `shorter`, and no such move is missed.
spec fn follows(moves: [Move], row: Row, shorter: Row) -> Bool {
  every bar in 0..max_bars {
    if row[bar] is some(leg) {
      has_move(moves, bar, leg.next) and shorter[leg.next] is not none
    }
  } and every move in moves { shorter[move.to] is none or row[move.from] is not none }
}

spec fn costs_at_most(row: Row, most: Int) -> Bool {
  every found in row {
    if found is some(leg) { 0 <= leg.cost <= most }
  }
}

pub fn Routes.new(take moves: List<Move>, goal: BarIndex, most_bars: Size) -> Routes {
  // A bar lasts more than a tenth of a second, so no show has room for more.
  require most_bars <= max_length
  claim result.moves == moves and result.goal == goal and result.most_bars() >= most_bars
  claim never panics

  var first: Row = List.filled(max_bars, none)
  first[goal] = Leg { next: goal, cost: 0 }
  var rows: List<Row> = [first]
  while rows.size < most_bars {
    // No cost can overflow, since each move adds at most a u16.
    invariant costs_at_most(rows[rows.size - 1], rows.size * 65_535)

    rows.push(longer_row(moves, rows[rows.size - 1]))
  }

  Routes { moves, goal, rows }
}

fn longer_row(moves: [Move], shorter: Row) -> Row {
  claim follows(moves, result, shorter)

  var row: Row = List.filled(max_bars, none)
  for move in moves {
    rest = shorter[move.to] else continue
    cost = move.cost + rest.cost
    if row[move.from] is some(best) and best.cost <= cost { continue }
    row[move.from] = Leg { next: move.to, cost }
  }

  row
}

// The length of the longest route that has been looked for.
pub fn Routes.most_bars(self) -> Size { @rows.size }

// What the cheapest route of `count` bars from `start` costs, or none if there isn't one.
pub fn Routes.cost(self, start: BarIndex, count: Size) -> Int? {
  require 1 <= count <= @most_bars()

  @rows[count - 1][start]?.cost
}

pub fn Routes.cheapest(self, start: BarIndex, count: Size) -> List<BarIndex> {
  require 1 <= count <= @most_bars() and @cost(start, count) is not none
  claim result.size == count and result[0] == start and is_route(@moves, @goal, result)
  claim never panics

  var bars: List<BarIndex> = [start]
  while bars.size < count {
    leg = @rows[count - bars.size][bars[bars.size - 1]] else panic("a route broke off")
    bars.push(leg.next)
  }

  bars
}

// No route is overlooked.
pub proof fn finds_every_route(routes: Routes, bars: [BarIndex]) {
  require is_route(routes.moves, routes.goal, bars) and bars.size <= routes.most_bars()
  claim routes.cost(bars[0], bars.size) is not none

  if bars.size > 1 { finds_every_route(routes, bars[1..]) }
}
