// Where a version may go at the end of each bar.
import ./likeness { Percent, smoothness }
import ./promises { is_smooth_jump, may_follow }
import ./routes { Move, has_move }
import ./tune { BarIndex, Join, Tune }

// Every splice costs this much, so a version plays on rather than jump for no reason.
const splice_cost = 12

pub data ScoredJoin { join: Join, smoothness: Percent }

// A jump may land on the ending's first bar, but it never leaves the ending or lands inside it.
fn is_jump(tune: Tune, join: Join) -> Bool {
  join.from < tune.ending and join.to <= tune.ending and join.to != join.from + 1
}

// The jumps that would pass unnoticed, whether or not they've been forbidden.
pub fn find(tune: Tune, threshold: Percent) -> List<ScoredJoin> {
  claim every found in result {
    is_smooth_jump(tune, threshold, found.join) and found.smoothness == smoothness(tune, found.join)
  }

  claim every join: Join {
    if is_smooth_jump(tune, threshold, join) { lists(result, join) }
  }

  var joins = List<ScoredJoin>()
  for from in 0..tune.ending {
    for to in 0..=tune.ending {
      invariant every join: Join {
        is_done = join.from < from or (join.from == from and join.to < to)
        if is_done and is_smooth_jump(tune, threshold, join) { lists(joins, join) }
      }

      join = Join { from, to }
      if not is_jump(tune, join) { continue }
      score = smoothness(tune, join)
      if score >= threshold { joins.push(ScoredJoin { join, smoothness: score }) }
    }
  }

  joins
}

// The joins to show. A forbidden one is kept even if it's too rough, so that it can be allowed
// again.
pub fn known(tune: Tune, threshold: Percent) -> List<ScoredJoin> {
  claim every join: Join {
    lists(result, join)
      == (is_smooth_jump(tune, threshold, join)
        or (is_smooth_jump(tune, 0, join) and tune.forbidden.has(join)))
  }

  find(tune, 0).filter(found => found.smoothness >= threshold or tune.forbidden.has(found.join))
}

spec fn lists(joins: [ScoredJoin], join: Join) -> Bool { joins.any(found => found.join == join) }

pub fn moves(tune: Tune, threshold: Percent) -> List<Move> {
  claim never panics
  claim every from: BarIndex {
    every to: BarIndex {
      has_move(result, from, to) == may_follow(tune, threshold, from, to)
    }
  }

  var allowed = List.filled_by(tune.bars.size - 1, from => Move { from, to: from + 1, cost: 0 })
  for found in find(tune, threshold) {
    if tune.forbidden.has(found.join) { continue }
    cost = u16(splice_cost + 100 - found.smoothness)
    allowed.push(Move { from: found.join.from, to: found.join.to, cost })
  }

  allowed
}
