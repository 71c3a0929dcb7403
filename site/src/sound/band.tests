import ../rules/sketch

test "the melody swings only in the swing quartet" {
  bar = sketch.bar("C C5 D5 . E5 - - . G5")
  expect Band.swing.melody(bar, false).map(hit => (hit.pitch, hit.tick))
    == [(72, 0), (74, 4), (76, 10), (79, 22)]
  expect Band.newsroom.melody(bar, false).map(hit => (hit.tick, hit.ticks))
    == [(0, 3), (3, 3), (9, 9), (21, 3)]
}

test "the backing plays the chord's notes, and its lowest on the first beat is the root" (
  band: Band,
  chord: Chord,
  is_last: Bool,
) {
  pitched = band.play(Bar(chord: chord), is_last).filter(hit => hit.pitch > 0)
  expect pitched.all(hit => chord.has(hit.pitch))
  expect pitched.filter(hit => hit.tick == 0).min_by(hit => hit.pitch).map(hit => hit.pitch % 12)
    == chord.root
}

test "the last bar is one held chord" (band: Band) {
  expect band.play(Bar(), true).all(hit => hit.tick == 0)
}
