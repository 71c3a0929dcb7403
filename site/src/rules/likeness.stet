// Compares bars, to judge how well a jump would be hidden. The weights are matters of taste, so
// they're tested against examples. What's proved is that copies of a bar are always recognized.
import ./bar { Bar, Chord, steps_per_bar }
import ./tune { Join, Tune }

pub type Percent = Int where 0 <= it <= 100

// Half of it is for the chords, and half for the melodies.
pub fn likeness(a: Bar, b: Bar) -> Percent {
  claim if a == b { result == 100 }

  var melody = 0
  for step in 0..steps_per_bar { melody += step_likeness(a, b, step) }
  (chord_likeness(a.chord, b.chord) + melody / steps_per_bar) / 2
}

// A jump can hide in two ways. The bar that it leaves may sound like the one that leads to where it
// lands, or the bar that it lands on may sound like the one that was due. Either is nearly enough.
pub fn smoothness(tune: Tune, join: Join) -> Percent {
  require join.from + 1 < tune.bars.size and join.to < tune.bars.size

  // A jump between two copies of a phrase scores well, wherever they are in the tune.
  spec lands_on_copy = tune.bars[join.to] == tune.bars[join.from + 1]
  spec leaves_copy = join.to > 0 and tune.bars[join.from] == tune.bars[join.to - 1]
  claim if lands_on_copy and (leaves_copy or join.to == 0) { result >= 90 }
  claim if lands_on_copy or leaves_copy { result >= 65 }

  landing = likeness(tune.bars[join.from + 1], tune.bars[join.to])

  // Nothing leads to the first bar, so a jump there is judged by its landing alone.
  leaving = if join.to == 0 {
    landing
  } else {
    likeness(tune.bars[join.from], tune.bars[join.to - 1])
  }

  hidden = (3 * max(landing, leaving) + min(landing, leaving)) / 4
  max(hidden - phrase_penalty(join.span()), 0)
}

// Listeners count bars in twos and fours, and feel it when the count is upset.
fn phrase_penalty(span: Int) -> Int {
  if span % 4 == 0 { 0 } else if span % 2 == 0 { 4 } else { 8 }
}

fn chord_likeness(a: Chord, b: Chord) -> Int {
  if a == b { return 100 }
  shared =
    a.voicing()[..3].count(voice => b.has(voice)) + b.voicing()[..3].count(voice => a.has(voice))
  shared * 10 + (if a.root == b.root { 20 } else { 0 })
}

// The rhythm counts for 40, and the pitch for 60.
fn step_likeness(a: Bar, b: Bar, step: Int) -> Int {
  match (a.note_at(step), b.note_at(step)) {
    (none, none) => 100
    (some(x), some(y)) => {
      rhythm = if (x.first == step) == (y.first == step) { 40 } else { 10 }
      rhythm + pitch_likeness((x.pitch - y.pitch).abs())
    }
    else => 0
  }
}

table pitch_likeness(semitones: Int) -> Int {
  0     => 60
  12    => 40
  1..=2 => 30
  3..=4 => 20
  else  => 0
}
