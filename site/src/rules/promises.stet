// The page's rules, said about a whole show and in the brief's own words. None of this runs.
//
// These borrow no function or constant from the search, or a slip there would move the promise
// along with it. The one exception is `smoothness`, which is what a join's score means.
import ./likeness { Percent, smoothness }
import ./opening { Opening }
import ./pace { Pace, Tempo }
import ./show { Show }
import ./timeline { Span, Time }
import ./tune { BarIndex, Join, Tune }
import ./version { Version }

pub spec fn uses_whole_bars(tune: Tune, version: Version) -> Bool {
  every bar in version.bars { bar < tune.bars.size }
}

// The version's last bars are all of the ending's bars, in order.
pub spec fn finishes_with_ending(tune: Tune, version: Version) -> Bool {
  lead = version.bars.size - (tune.bars.size - tune.ending)
  lead >= 0 and every i in lead..version.bars.size { version.bars[i] == tune.ending + i - lead }
}

// Going on to the next bar isn't a join.
pub spec fn avoids_forbidden_joins(tune: Tune, version: Version) -> Bool {
  every i in 1..version.bars.size {
    join = Join { from: version.bars[i - 1], to: version.bars[i] }
    join.to == join.from + 1 or not tune.forbidden.has(join)
  }
}

pub spec fn keeps_tempo(show: Show, version: Version) -> Bool {
  show.pace.bpm * (100 - show.pace.leeway) <= version.tempo
    and version.tempo <= show.pace.bpm * (100 + show.pace.leeway)
}

// Each break is over before the version starts, or begins a fifth of a second or more after it
// ends.
pub spec fn leaves_announcer_alone(show: Show, start: Time, version: Version) -> Bool {
  ends_by(start, version, show.timeline.length - 2) and every talk in show.timeline.breaks {
    talk.end <= start or ends_by(start, version, talk.start - 2)
  }
}

// A beat lasts 600 tenths of a second divided by the beats in a minute, which is tempo / 100.
pub spec fn ends_by(start: Int, version: Version, time: Int) -> Bool {
  version.bars.size * 4 * 600 * 100 <= (time - start) * version.tempo
}

// Any bar before the ending may jump to any bar up to the ending's first, however far away that is,
// and even to itself, if that's smooth enough.
pub spec fn is_smooth_jump(tune: Tune, threshold: Percent, join: Join) -> Bool {
  join.from < tune.ending
    and join.to <= tune.ending
    and join.to != join.from + 1
    and smoothness(tune, join) >= threshold
}

pub spec fn may_follow(tune: Tune, threshold: Percent, from: BarIndex, to: BarIndex) -> Bool {
  join = Join { from, to }
  (to == from + 1 and to < tune.bars.size)
    or (is_smooth_jump(tune, threshold, join) and not tune.forbidden.has(join))
}

// Whether `count` bars, at a tempo within the leeway, leave between a fifth of a second and the
// longest silence at the end of a gap. It's multiplied out, so that nothing is rounded.
pub spec fn fills(pace: Pace, gap: Int, count: Int, tempo: Int) -> Bool {
  (tempo - pace.bpm * 100).abs() <= pace.bpm * pace.leeway
    and count * 4 * 600 * 100 <= (gap - 2) * tempo
    and count * 4 * 600 * 100 >= (gap - pace.silence) * tempo
}

// No tempo that's nearer the written one would fill the gap with as many bars.
pub spec fn has_nearest_tempo(pace: Pace, gap: Int, version: Version) -> Bool {
  every other: Tempo {
    if fills(pace, gap, version.bars.size, other) {
      (version.tempo - pace.bpm * 100).abs() <= (other - pace.bpm * 100).abs()
    }
  }
}

// All that it takes for a version to be good enough for a gap, apart from where it opens.
pub spec fn is_acceptable(show: Show, gap: Span, version: Version) -> Bool {
  (tune, bars) = (show.tune, version.bars)
  bars.size >= 1
    and bars[0] <= tune.ending
    and bars[bars.size - 1] == tune.bars.size - 1
    and every i in 1..bars.size { may_follow(tune, show.threshold, bars[i - 1], bars[i]) }
    and fills(show.pace, gap.end - gap.start, bars.size, version.tempo)
}

// A gap that's set to a bar opens there. Any other opens at bar 1 or at a marked bar before the
// ending, or has the ending alone.
pub spec fn may_open(tune: Tune, opening: Opening, bar: BarIndex) -> Bool {
  match opening {
    :at(chosen) => bar == chosen
    else => bar == 0 or bar == tune.ending or (bar < tune.ending and tune.marks.has(bar))
  }
}

// Whether this version could be played in the gap that has this index.
pub spec fn would_do(show: Show, index: Size, version: Version) -> Bool {
  is_acceptable(show, show.timeline.gap(index), version)
    and may_open(show.tune, show.timeline.opening(index), version.bars[0])
}

// Where the last of these gaps that has music opens.
pub spec fn last_opening(versions: [Version?]) -> BarIndex? {
  if versions.is_empty() { return none }
  match versions[versions.size - 1] {
    some(version) => version.bars.first()
    none => last_opening(versions[..versions.size - 1])
  }
}

// What a choice asks for, and goes without only if it must.
pub spec fn is_wanted(tune: Tune, opening: Opening, previous: BarIndex?, bar: BarIndex) -> Bool {
  if opening is :at(chosen) { return bar == chosen }
  if opening == :somewhere_new and previous is some(used) { return bar != used }
  bar == 0 or bar == tune.ending
}

pub spec fn opens_as_wanted(
  show: Show,
  index: Size,
  previous: BarIndex?,
  version: Version,
) -> Bool {
  opening = show.timeline.opening(index)
  is_wanted(show.tune, opening, previous, version.bars[0]) or every other: Version {
    not (would_do(show, index, other) and is_wanted(show.tune, opening, previous, other.bars[0]))
  }
}

pub spec fn keeps_promises(show: Show, gap: Span, version: Version) -> Bool {
  uses_whole_bars(show.tune, version)
    and finishes_with_ending(show.tune, version)
    and avoids_forbidden_joins(show.tune, version)
    and keeps_tempo(show, version)
    and leaves_announcer_alone(show, gap.start, version)
}

pub proof fn acceptable_keeps_promises(show: Show, index: Size, version: Version) {
  require index <= show.timeline.breaks.size
  require is_acceptable(show, show.timeline.gap(index), version)
  claim keeps_promises(show, show.timeline.gap(index), version)

  walks_back(show, show.timeline.gap(index), version, show.tune.bars.size - show.tune.ending)
}

// No jump lands inside the ending, so each of its bars can only be reached from the one before.
proof fn walks_back(show: Show, gap: Span, version: Version, count: Int) {
  require is_acceptable(show, gap, version)
  require 1 <= count <= show.tune.bars.size - show.tune.ending
  claim count <= version.bars.size
  claim every i in version.bars.size - count..version.bars.size {
    version.bars[i] == show.tune.bars.size - version.bars.size + i
  }

  if count > 1 { walks_back(show, gap, version, count - 1) }
}
