// The music for one gap.
import ./pace { Tempo }
import ./tune { BarIndex, Join, Tune }

// The bars to play, in order, and all at one tempo.
pub data Version { bars: List<BarIndex>, tempo: Tempo }

// A join that a version takes, just before the bar that's at `position` in it.
pub data Splice { position: Size, join: Join }

pub fn Version.splices(self) -> List<Splice> {
  claim every splice in result {
    0 < splice.position < @bars.size
      and splice.join.to != splice.join.from + 1
      and splice.join == Join { from: @bars[splice.position - 1], to: @bars[splice.position] }
  }

  claim every i in 1..@bars.size {
    @bars[i] == @bars[i - 1] + 1 or result.any(splice => splice.position == i)
  }

  var splices = List<Splice>()
  for position in 1..@bars.size {
    join = Join { from: @bars[position - 1], to: @bars[position] }
    if join.to != join.from + 1 { splices.push(Splice { position, join }) }
  }

  splices
}

// How many times each join is taken, in the order that they're first heard.
pub fn Version.join_counts(self) -> Map<Join, Int> {
  var counts = Map<Join, Int>()
  for splice in @splices() { counts.get_or_insert(splice.join, 0) += 1 }
  counts
}

// A join with a bar more on each side of it, where the tune has them, so that it's heard in
// context.
pub fn around(tune: Tune, join: Join, tempo: Tempo) -> Version {
  require join.from < tune.bars.size and join.to < tune.bars.size
  spec landing = if join.from == 0 { 1 } else { 2 }
  claim result.bars.get(landing - 1) == join.from and result.bars.get(landing) == join.to
  claim every bar in result.bars { bar < tune.bars.size }

  before = run(max(join.from - 1, 0), join.from)
  after = run(join.to, min(join.to + 1, tune.bars.size - 1))
  Version { bars: before + after, tempo }
}

// The bars from `first` to `last`, as they're written.
pub fn run(first: BarIndex, last: BarIndex) -> List<BarIndex> {
  claim every bar: BarIndex { result.has(bar) == (first <= bar <= last) }

  List.filled_by(last - first + 1, i => BarIndex(first + i))
}
