// A gap's choice of where its version opens.
import json { Json }
import ./tune { BarIndex }

pub type Opening = top | somewhere_new | at(BarIndex)

pub Opening is Json

pub fn Opening.is_within(self, bars: Size) -> Bool {
  if self is :at(bar) { bar < bars } else { true }
}
