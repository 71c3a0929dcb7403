import ./bar { Bar, Chord, Note }

fn melody(text: Str) -> Bar { read_melody(text, Chord {}) }

test "a melody has notes, holds and rests" {
  expect melody("C4 - . f#5 Bb4 - -").notes == [
    Note { first: 0, last: 1, pitch: 60 },
    Note { first: 3, last: 3, pitch: 78 },
    Note { first: 4, last: 6, pitch: 70 },
  ]
}

test "each mistake in a melody is named" {
  expect melody("C5 . . . . . . . D5") fails :too_many_steps
  expect melody("- C5") fails :nothing_to_hold
  expect melody("C5 . -") fails :nothing_to_hold
  expect melody("H5") fails :not_a_note("H5")
  expect melody("C") fails :not_a_note("C")
  expect melody("é5") fails :not_a_note("é5")
  expect melody("C999999999999999999") fails :not_a_note(_)
  expect melody("B3") fails :out_of_range("B3")
  expect melody("C#6") fails :out_of_range("C#6")
}

test "a melody reads back as it was written" (notes: List<Note>) {
  var bar = Bar()
  for note in notes { bar.write(note) }
  expect melody(write_melody(bar)) == bar
}

test "a chord reads back as it was written" (chord: Chord) {
  expect read_chord(chord_name(chord)) == chord
}

test "a new note cuts short the one before it, and replaces those that begin under it" {
  var bar = melody("C5 - - D5 - E5 - .")
  bar.write(Note { first: 2, last: 3, pitch: 79 })
  expect write_melody(bar) == "C5 - G5 - . E5 - ."
  bar.erase(6)
  expect write_melody(bar) == "C5 - G5 - . . . ."
}
