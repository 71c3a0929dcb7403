// Everything that the person has entered.
import json { Json }
import ../sound/band { Band }
import ./bar { Bar }
import ./likeness { Percent }
import ./opening { Opening }
import ./pace { Pace }
import ./timeline { Timeline }
import ./tune { BarIndex, Tune, after_insert, after_remove, max_bars }

// The longest that the tune's last bar rings on past its end, in tenths of a second. 0 is off.
pub type RingOut = Int where 0 <= it <= 20

// `threshold` is the least smoothness that a jump needs to count as a join. A gap is only ever
// set to a bar that the tune has.
pub data Show {
  tune: Tune,
  pace: Pace,
  timeline: Timeline,
  threshold: Percent = 65,
  band: Band = :swing,
  ring_out: RingOut = 0,
} where timeline.opens_within(tune.bars.size)

pub Show is Json

// A gap that's set to a bar follows it.
pub fn Show.insert_bar(edit self, index: BarIndex, take bar: Bar) {
  require index <= @tune.bars.size < max_bars
  claim @tune.bars == (old @tune.bars)[..index] + [bar] + (old @tune.bars)[index..]
  claim @timeline.has_times_and_words_of(old @timeline)
  claim every gap in 0..=@timeline.breaks.size {
    match (old @timeline).opening(gap) {
      :at(chosen) => @timeline.opening(gap) is :at(now)
        and now == (if chosen < index { chosen } else { chosen + 1 })
      other => @timeline.opening(gap) == other
    }
  }

  @tune.insert(index, bar)
  for gap in 0..=@timeline.breaks.size {
    :at(chosen) = @timeline.opening(gap) else continue
    @timeline.set_opening(gap, :at(after_insert(chosen, index)))
  }
}

// A gap that's set to this bar gets the default, and one that's set to another follows it.
pub fn Show.remove_bar(edit self, index: BarIndex) {
  require index < @tune.bars.size and @tune.bars.size > 1
  claim @tune.bars == (old @tune.bars)[..index] + (old @tune.bars)[index + 1..]
  claim @timeline.has_times_and_words_of(old @timeline)
  claim every gap in 0..=@timeline.breaks.size {
    follows_removal((old @timeline).opening(gap), @timeline.opening(gap), index)
  }

  @tune.remove(index)
  for gap in 0..=@timeline.breaks.size {
    invariant every i in 0..=@timeline.breaks.size {
      was = (old @timeline).opening(i)
      if i < gap {
        follows_removal(was, @timeline.opening(i), index)
      } else {
        @timeline.opening(i) == was
      }
    }

    :at(chosen) = @timeline.opening(gap) else continue
    @timeline.set_opening(
      gap,
      if chosen == index { :top } else { :at(after_remove(chosen, index)) },
    )
  }
}

spec fn follows_removal(before: Opening, after: Opening, removed: BarIndex) -> Bool {
  match before {
    :at(chosen) if chosen == removed => after == :top
    :at(chosen) => after is :at(now) and now == (if chosen < removed { chosen } else { chosen - 1 })
    else => after == before
  }
}
