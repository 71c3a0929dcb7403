// A tune, with its ending, its cues and the joins that its writer has forbidden. Bars are counted
// from 0 in the code, and from 1 on the page.
import json { Json }
import ./bar { Bar }

pub const max_bars = 32

pub type BarIndex = Int where 0 <= it < max_bars

// A jump from the end of the bar `from` to the start of the bar `to`.
pub data Join { from: BarIndex, to: BarIndex }

// The ending is the bars from `ending` to the last. `marks` has the bars that are marked as cues,
// including any that the ending covers.
pub type Tune {
  pub readonly bars: List<Bar>,
  pub readonly ending: BarIndex,
  pub readonly forbidden: List<Join> = [],
  pub readonly marks: List<BarIndex> = [],
}
  claim @ending < @bars.size <= max_bars
  claim every join in @forbidden { join.from < @bars.size and join.to < @bars.size }
  claim every mark in @marks { mark < @bars.size }

Join is Json
pub Tune is Json

pub fn Join.is_repeat(self) -> Bool { @to <= @from }

// How many bars the jump plays again, or leaves out.
pub fn Join.span(self) -> Int { (@from + 1 - @to).abs() }

pub fn Tune.new(take bars: List<Bar>, ending: BarIndex) -> Tune {
  require ending < bars.size <= max_bars

  Tune { bars, ending }
}

pub fn Tune.set_bar(edit self, index: BarIndex, take bar: Bar) {
  require index < @bars.size
  claim @bars == (old @bars).with_item_at(index, bar)
  claim @ending == old @ending and @forbidden == old @forbidden and @marks == old @marks

  @bars[index] = bar
}

pub fn Tune.mark_ending(edit self, index: BarIndex) {
  require index < @bars.size
  claim @ending == index and @bars == old @bars and @forbidden == old @forbidden
  claim @marks == old @marks

  @ending = index
}

// The first bar is always a cue, and a mark that the ending covers isn't one.
pub fn Tune.is_cue(self, bar: BarIndex) -> Bool { bar == 0 or (bar < @ending and @marks.has(bar)) }

pub fn Tune.toggle_mark(edit self, index: BarIndex) {
  require index < @bars.size
  claim every bar: BarIndex { (@marks.has(bar) != (old @marks).has(bar)) == (bar == index) }
  claim @bars == old @bars and @ending == old @ending and @forbidden == old @forbidden

  if @marks.has(index) { @marks.retain(mark => mark != index) } else { @marks.push(index) }
}

pub fn Tune.forbid(edit self, join: Join) {
  require join.from < @bars.size and join.to < @bars.size
  claim @forbidden.has(join)
  claim every other in old @forbidden { @forbidden.has(other) }
  claim every other in @forbidden { other == join or (old @forbidden).has(other) }
  claim @bars == old @bars and @ending == old @ending and @marks == old @marks

  if not @forbidden.has(join) { @forbidden.push(join) }
}

pub fn Tune.allow(edit self, join: Join) {
  claim @forbidden == (old @forbidden).filter(other => other != join)
  claim @bars == old @bars and @ending == old @ending and @marks == old @marks

  @forbidden.retain(other => other != join)
}

// Puts a bar at `index`. The ending, the marks and the forbidden joins stay with their bars.
pub fn Tune.insert(edit self, index: BarIndex, take bar: Bar) {
  require index <= @bars.size < max_bars
  claim every i, kept in old @bars { @bars[after_insert(i, index)] == kept }
  claim @bars.size == old @bars.size + 1 and @bars[index] == bar
  claim @ending == after_insert(old @ending, index)
  claim every i in 0..old @bars.size { @marks.has(after_insert(i, index)) == (old @marks).has(i) }
  claim not @marks.has(index)
  claim every join in old @forbidden {
    @forbidden.any(
      moved => moved.from == after_insert(join.from, index)
        and moved.to == after_insert(join.to, index)
    )
  }

  // No other join is forbidden, which could flag a gap for no reason.
  claim every moved in @forbidden {
    (old @forbidden).any(
      join => moved.from == after_insert(join.from, index)
        and moved.to == after_insert(join.to, index)
    )
  }

  @forbidden = @forbidden.map(join => Join {
    from: after_insert(join.from, index),
    to: after_insert(join.to, index),
  })

  @marks = @marks.map(mark => BarIndex(after_insert(mark, index)))
  @ending = after_insert(@ending, index)
  @bars.insert(index, bar)
}

// Takes out a bar. The other bars keep their marks, and the joins between them stay forbidden.
pub fn Tune.remove(edit self, index: BarIndex) {
  require index < @bars.size and @bars.size > 1
  claim every i, kept in old @bars { i == index or @bars[after_remove(i, index)] == kept }
  claim @bars.size == old @bars.size - 1
  claim old @ending == index or @ending == after_remove(old @ending, index)
  claim if old @ending == index { @ending == min(index, @bars.size - 1) }
  claim every i in 0..old @bars.size {
    i == index or @marks.has(after_remove(i, index)) == (old @marks).has(i)
  }

  claim every join in old @forbidden {
    join.from == index
      or join.to == index
      or @forbidden.any(
        moved => moved.from == after_remove(join.from, index)
          and moved.to == after_remove(join.to, index)
      )
  }

  claim every moved in @forbidden {
    (old @forbidden).any(
      join => join.from != index
        and join.to != index
        and moved.from == after_remove(join.from, index)
        and moved.to == after_remove(join.to, index)
    )
  }

  kept = @forbidden.filter(join => join.from != index and join.to != index)
  @forbidden = kept.map(join => Join {
    from: after_remove(join.from, index),
    to: after_remove(join.to, index),
  })

  @marks = @marks.filter(mark => mark != index).map(mark => after_remove(mark, index))
  _ = @bars.remove(index)
  @ending = min(after_remove(@ending, index), @bars.size - 1)
}

pub fn after_insert(bar: BarIndex, inserted: BarIndex) -> Int {
  if bar >= inserted { bar + 1 } else { bar }
}

pub fn after_remove(bar: BarIndex, removed: BarIndex) -> BarIndex {
  if bar > removed { bar - 1 } else { bar }
}
