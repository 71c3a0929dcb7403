// The music for one gap.
import ./pace { Tempo }
import ./tune { BarIndex, Join }

// The bars to play, in order, and all at one tempo.
pub data Version { bars: List<BarIndex>, tempo: Tempo }

// A join that a version takes, just before the bar that's at `position` in it.
pub data Splice { position: Size, join: Join }

pub fn Version.splices(self) -> List<Splice> {
  claim every splice in result {
    0 < splice.position < @bars.size
      and splice.join.to != splice.join.from + 1
      and splice.join == Join { from: @bars[splice.position - 1], to: @bars[splice.position] }
  }

  claim every i in 1..@bars.size {
    @bars[i] == @bars[i - 1] + 1 or result.any(splice => splice.position == i)
  }

  var splices = List<Splice>()
  for position in 1..@bars.size {
    join = Join { from: @bars[position - 1], to: @bars[position] }
    if join.to != join.from + 1 { splices.push(Splice { position, join }) }
  }

  splices
}
