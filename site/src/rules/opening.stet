// A gap's choice of where its version opens.
import json { Json }
import ./promises { is_wanted, may_open }
import ./tune { BarIndex, Tune }
import ./version

pub type Opening = top | somewhere_new | at(BarIndex)

pub Opening is Json

pub fn Opening.is_within(self, bars: Size) -> Bool {
  if self is :at(bar) { bar < bars } else { true }
}

// Every bar at which the gap may open, earliest first.
pub fn Opening.allowed(self, tune: Tune) -> List<BarIndex> {
  claim every bar: BarIndex {
    result.has(bar) == (bar <= tune.ending and may_open(tune, self, bar))
  }

  version.run(0, tune.ending).filter(bar => match self {
    :at(chosen) => bar == chosen
    :top | :somewhere_new => tune.is_cue(bar) or bar == tune.ending
  })
}

// The bars to try before the rest, in the order that they win ties. `previous` is where the nearest
// earlier gap with music opens.
pub fn Opening.preferred(self, tune: Tune, previous: BarIndex?) -> List<BarIndex> {
  claim every bar: BarIndex {
    result.has(bar)
      == (bar <= tune.ending and may_open(tune, self, bar) and is_wanted(tune, self, previous, bar))
  }

  match self {
    :at(_) => @allowed(tune)
    :somewhere_new if previous is some(used) => @allowed(tune).filter(bar => bar != used)
    // The ending alone has always won a tie here, and older shows have to play as they did.
    :top | :somewhere_new => [tune.ending, 0]
  }
}
