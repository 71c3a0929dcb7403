import ../helpers { phrase_show }

// When the melody's notes start, and their pitches.
fn melody(sounds: [Sound]) -> List<(Int, Int)> {
  sounds.filter_map(sound => match sound.source {
    :note(:vibes, pitch, _) => some((sound.start, pitch))
    else => none
  })
}

test "each gap's bars are played from its start, at its own tempo" {
  // The first gap is 1, 4, 5, 6 with bars of 1.95 s, and the second is the ending, as written.
  sounds = whole_show(Arrangement(phrase_show(125, [(80, 100)])))
  expect melody(sounds) == [
    (0, 72), (2_924, 72), (4_224, 62), (4_712, 62), (5_849, 84), (6_337, 84), (6_824, 84),
    (10_000, 84), (10_500, 84), (11_000, 84),
  ]
}

test "the announcer talks from the start of a break until just before its end" {
  sounds = whole_show(Arrangement(phrase_show(145, [(80, 120)])))
  speech = sounds.filter(sound => sound.source is :speech(_))
  expect speech.map(sound => sound.start).min() == 8_000
  expect speech.map(sound => sound.end).max() == 11_850
}

test "a gap that can't be fitted is silent" {
  expect whole_show(Arrangement(phrase_show(105, []))).is_empty()
}

test "the bass walks until the tune's last bar, and then holds one note to its end" {
  sounds = whole_show(Arrangement(phrase_show(125, [])))
  bass = sounds.filter(sound => sound.source is :note(:bass, _, _) and sound.start >= 9_000)
  expect bass.map(sound => (sound.start, sound.end))
    == [(9_000, 9_500), (9_500, 10_000), (10_000, 12_000)]
}
