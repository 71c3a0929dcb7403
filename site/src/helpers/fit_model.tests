// A slow, plain model of which version is best. It lists every run of bars that the rules allow,
// and scores each. It shares only `smoothness` with the search.
import ../rules/likeness { smoothness }
import ../rules/pace { Pace, Tempo }
import ../rules/show { Show }
import ../rules/tune { BarIndex, Join }
import ../rules/version { Version }

// Every run of `count` bars that the rules allow, and that begins with `so_far`.
fn every_run(show: Show, so_far: List<BarIndex>, count: Int) -> List<List<BarIndex>> {
  (tune, from) = (show.tune, so_far[so_far.size - 1])
  if so_far.size == count {
    return if from == tune.bars.size - 1 { [so_far] } else { [] }
  }

  var runs = List<List<BarIndex>>()
  for to in 0..tune.bars.size {
    join = Join { from, to }
    may_jump = from < tune.ending and to <= tune.ending and not tune.forbidden.has(join)
    if to == from + 1 or (may_jump and smoothness(tune, join) >= show.threshold) {
      runs.append(every_run(show, so_far + [BarIndex(to)], count))
    }
  }

  runs
}

// The best version has the least penalty. That's 5 points for each 1% that its tempo strays, and
// for each splice, 12 points and whatever its smoothness lacks of 100. The weights are written out
// here, apart from `cost_per_percent` and `splice_cost`, so that a slip in those is caught.
pub fn penalty(show: Show, version: Version) -> Int {
  var points = (version.tempo - show.pace.bpm * 100).abs() * 5 / show.pace.bpm
  for i in 1..version.bars.size {
    join = Join { from: version.bars[i - 1], to: version.bars[i] }
    if join.to != join.from + 1 { points += 12 + 100 - smoothness(show.tune, join) }
  }

  points
}

// Of the tempos that fit, this tries each from the written one outward.
fn plain_tempo(pace: Pace, gap: Int, count: Int) -> Tempo? {
  for change in 0..=pace.bpm * pace.leeway {
    for tempo in [pace.bpm * 100 + change, pace.bpm * 100 - change] {
      if (gap - pace.silence) * tempo <= count * 240_000 <= (gap - 2) * tempo { return tempo }
    }
  }

  none
}

// For each opening, the least penalty of any version. No more than seven bars fit in 14 s.
pub fn least_penalties(show: Show, gap: Int) -> List<Int?> {
  var least = List<Int?>()
  tempos = List.filled_by(7, i => plain_tempo(show.pace, gap, i + 1))
  for first in 0..=show.tune.ending {
    var penalties = List<Int>()
    for count in 1..=7 {
      tempo = tempos[count - 1] else continue
      for bars in every_run(show, [first], count) {
        penalties.push(penalty(show, Version { bars, tempo }))
      }
    }

    least.push(penalties.min())
  }

  least
}
