// Shows whose music is known, for tests to start from.
import ../rules/examples { Example }
import ../rules/pace { Pace }
import ../rules/show { RingOut, Show }
import ../rules/sketch
import ../rules/timeline { Span, Time, Timeline }
import ../rules/tune { BarIndex, Tune }

// A show that's easy to work out by hand. Its bars take two seconds each, bars 3 and 4 are copies
// of bars 1 and 2, and bar 6 is the ending. Its only joins are 1 → 4, 2 → 1 and 3 → 2.
pub fn phrase_show(length: Time, breaks: [(Time, Time)]) -> Show {
  (call, answer) = ("C C5 - - -", "F# . . . . C5 - - -")
  tune = sketch.tune([call, answer, call, answer, "D . D4 . D4", "Ab C6 . C6 . C6"], 5)
  var timeline = Timeline(length)
  for gap, (start, end) in breaks { _ = timeline.lay(gap, Span { start, end }) }
  Show { tune, pace: Pace { bpm: 120 }, timeline, threshold: 90 }
}

// Seven gaps, which have bars 1, 4, 5 and 6, the ending, nothing, a flag, the ending twice more,
// and 1, 4, 5 and 6 hurried.
pub fn crowded_show() -> Show {
  phrase_show(305, [(85, 95), (120, 130), (130, 140), (145, 155), (180, 190), (215, 225)])
}

// The Breakfast Programme with no breaks. Its one gap plays bars 1 to 21 in 40 of its 42 seconds.
pub fn solo_show(ring_out: RingOut) -> Show {
  var show = Example.breakfast.show()
  (show.timeline, show.pace.silence, show.ring_out) = (Timeline(420), 30, ring_out)
  show
}

const lines = ["C C5 - E5 -", "C C5 - D5 -", "Am C5 - E5 -", "F# . . . . C5 - - -"]

pub type Phrase = Int where 0 <= it < 4

// A tune for a test to draw. Three of its four kinds of bar are more or less alike.
pub fn drawn_tune(phrases: [Phrase], ending: BarIndex) -> Tune {
  sketch.tune(phrases.map(phrase => lines[phrase]), ending)
}
