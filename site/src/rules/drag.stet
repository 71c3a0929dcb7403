// A drag along the announcer's lane, and what it does to the timeline.
import ./timeline { Span, Time, Timeline, max_length }

// How long a break is if it's laid by a click.
pub const usual_break = 40

// Each holds the index of the break that's dragged. A new break takes the index of its gap.
pub type Grip = new(Size) | whole(Size) | start(Size) | end(Size)

// `to` is none until the pointer has gone far enough that this can't be a click.
pub data Drag { grip: Grip, from: Time, to: Time? = none }

pub fn Grip.index(self) -> Size {
  match self {
    :new(index) | :whole(index) | :start(index) | :end(index) => index
  }
}

pub fn Drag.apply(self, edit timeline: Timeline) {
  shift = (@to else @from) - @from
  match @grip {
    :new(gap) => _ = timeline.lay(gap, @span())
    :whole(index) => timeline.slide(index, timeline.breaks[index].start + shift)
    :start(index) => timeline.set_start(index, timeline.breaks[index].start + shift)
    :end(index) => timeline.set_end(index, timeline.breaks[index].end + shift)
  }
}

fn Drag.span(self) -> Span {
  to = @to else min(@from + usual_break, max_length)
  Span { start: min(@from, to), end: max(@from, to) }
}
