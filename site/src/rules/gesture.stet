// What the pointer does to the show between going down and coming up.
import ./bar { Bar, Note, Pitch, Step }
import ./show { Show }
import ./timeline { Span, Time, Timeline, max_length }
import ./tune { BarIndex }

// How long a break is if it's laid by a click.
pub const usual_break = 40

pub type Gesture = drag(Drag) | stroke(Stroke)

// Each holds the index of the break that's dragged. A new break takes the index of its gap.
pub type Grip = new(Size) | whole(Size) | start(Size) | end(Size)

// A drag along the announcer's lane. `to` is none until the pointer has gone far enough that this
// can't be a click.
pub data Drag { grip: Grip, from: Time, to: Time? = none }

// A stroke along one row of a bar's piano roll. `to` is none until it has left its first step.
pub data Stroke { bar: BarIndex, pitch: Pitch, from: Step, to: Step? = none }

pub fn Gesture.apply(self, edit show: Show) {
  claim show.tune.forbidden == old show.tune.forbidden and show.tune.ending == old show.tune.ending
  claim show.tune.marks == old show.tune.marks and show.ring_out == old show.ring_out
  claim show.pace == old show.pace and show.threshold == old show.threshold
  claim show.band == old show.band and show.tune.bars.size == old show.tune.bars.size

  // A drag leaves the tune alone, and a stroke changes nothing but the melody of its own bar.
  claim if self is :drag(_) { show.tune == old show.tune }
  claim if self is :stroke(stroke) {
    show.timeline == old show.timeline and every i, bar in old show.tune.bars {
      if i == stroke.bar { show.tune.bars[i].chord == bar.chord } else { show.tune.bars[i] == bar }
    }
  }

  match self {
    :drag(drag) => drag.apply(edit show.timeline)
    :stroke(stroke) => show.tune.set_bar(stroke.bar, stroke.drawn_on(show.tune.bars[stroke.bar]))
  }
}

pub fn Gesture.has_moved(self) -> Bool {
  match self {
    :drag(drag) => drag.to is not none
    :stroke(stroke) => stroke.to is not none
  }
}

// Whether the show is drawn with this gesture in it. A stroke is from the start, since its note is
// sounded then. A drag has to move first, since a new break would renumber the others while a field
// may still have an entry to make for one. views/half_typed.stet tells that whole story.
pub fn Gesture.is_drawn(self) -> Bool { self is :stroke(_) or @has_moved() }

pub fn Grip.index(self) -> Size {
  match self {
    :new(index) | :whole(index) | :start(index) | :end(index) => index
  }
}

fn Drag.apply(self, edit timeline: Timeline) {
  shift = (@to else @from) - @from
  match @grip {
    :new(gap) => _ = timeline.lay(gap, @span())
    :whole(index) => timeline.slide(index, timeline.breaks[index].start + shift)
    :start(index) => timeline.set_start(index, timeline.breaks[index].start + shift)
    :end(index) => timeline.set_end(index, timeline.breaks[index].end + shift)
  }
}

fn Drag.span(self) -> Span {
  to = @to else min(@from + usual_break, max_length)
  Span { start: min(@from, to), end: max(@from, to) }
}

pub fn Stroke.reaching(self, step: Step) -> Stroke {
  if @to is none and step == @from { self } else { Stroke { ..self, to: step } }
}

// A stroke that begins on a note changes that note's length, or takes it out if it's only a click.
fn Stroke.drawn_on(self, take bar: Bar) -> Bar {
  var anchor = @from
  if bar.note_at(@from) is some(note) and note.pitch == @pitch {
    anchor = note.first
    bar.erase(@from)
    if @to is none { return bar }
  }

  to = @to else @from
  bar.write(Note { first: min(anchor, to), last: max(anchor, to), pitch: @pitch })
  bar
}
