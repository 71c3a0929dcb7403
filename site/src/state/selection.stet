// What the person has picked. An edit or an undo can take that away, so each is checked as it's
// read.
import ../rules/tune { BarIndex, Join }
import ./studio

const phrase_bars = 4

pub type Part = gap(Size) | talk(Size)

var picked_part = Part.gap(0)
var picked_bar: BarIndex = 0
var picked_join: Join? = none

pub live part: Part = match @picked_part {
  :talk(index) if index < studio.timeline.breaks.size => :talk(index)
  :talk(index) | :gap(index) => :gap(min(index, studio.timeline.breaks.size))
}

pub live bar: BarIndex = min(@picked_bar, studio.tune.bars.size - 1)
pub live join = studio.known_joins.first_where(found => found.join == @picked_join)

// The first and last bars of the phrase that has the chosen bar in it.
pub live phrase: (BarIndex, BarIndex) = (
  @bar - @bar % phrase_bars,
  min(@bar - @bar % phrase_bars + phrase_bars, studio.tune.bars.size) - 1,
)

pub fn pick_part(part: Part) { @picked_part = part }

// A note that's being drawn is given up, since its bar may go out of sight.
pub fn pick_bar(bar: BarIndex) {
  studio.cancel_gesture()
  @picked_bar = bar
}

pub fn pick_join(join: Join?) { @picked_join = join }

pub fn start_over() {
  (@picked_part, @picked_bar, @picked_join) = (:gap(0), 0, none)
}
