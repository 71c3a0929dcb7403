import ./bar { Note }
import ./sketch

fn compare(a: Str, b: Str) -> Int { likeness(sketch.bar(a), sketch.bar(b)) }

test "bars are scored by their chords, their rhythms and their pitches" {
  expect compare("C C5 - E5 -", "C C5 - E5 -") == 100

  // C and F# share no note, and one bar rests wherever the other plays.
  expect compare("C C5 - - -", "F# . . . . C5 - - -") == 0

  // C and Am share two notes, which gives the chords 40.
  expect compare("C C5 - E5 -", "Am C5 - E5 -") == 70

  // Two steps are a tone out and get 70 each, so the melodies get 740 / 8.
  expect compare("C C5 - E5 -", "C C5 - D5 -") == 96

  // Four steps are struck in one bar and held in the other, and get 70 each.
  expect compare("C C5 - - - - - - -", "C C5 C5 C5 C5 C5 - - -") == 92
}

test "a bar is wholly like itself, and likeness goes both ways" (
  first: Chord,
  second: Chord,
  notes: List<(Note, Note)>,
) {
  var a = Bar(chord: first), b = Bar(chord: second)
  for (x, y) in notes {
    a.write(x)
    b.write(y)
  }

  expect likeness(a, a) == 100
  expect likeness(a, b) == likeness(b, a)
}

const low = "C C5 - - -"
const high = "F# . . . . C5 - - -"

test "a jump between two copies of a phrase is seamless" {
  tune = sketch.tune([low, high, high, high, low, high, low], 6)
  expect smoothness(tune, Join { from: 0, to: 5 }) == 100
  expect smoothness(tune, Join { from: 4, to: 1 }) == 100
  expect smoothness(tune, Join { from: 3, to: 0 }) == 100
}

test "a jump loses points if only one side matches, or if it upsets the phrase" {
  tune = sketch.tune([low, high, high, high, low, low, high], 6)
  expect smoothness(tune, Join { from: 0, to: 5 }) == 75
  expect smoothness(tune, Join { from: 4, to: 1 }) == 75
  expect smoothness(tune, Join { from: 0, to: 3 }) == 71
  expect smoothness(tune, Join { from: 2, to: 2 }) == 92
  expect smoothness(tune, Join { from: 0, to: 4 }) == 0
}
