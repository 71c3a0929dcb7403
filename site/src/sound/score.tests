import ../helpers/sample_shows { crowded_show, phrase_show, solo_show }
import ../rules/examples { Example }
import ../rules/sketch
import ./band { Band }

// When the melody's notes start, and their pitches.
fn melody(sounds: [Sound]) -> List<(Int, Int)> {
  sounds.filter_map(sound => match sound.source {
    :note(:vibes, pitch, _) => some((sound.start, pitch))
    else => none
  })
}

test "each gap's bars are played from its start, at its own tempo" {
  // The first gap is 1, 4, 5, 6 with bars of 1.95 s, and the second is the ending, as written.
  sounds = whole_show(Arrangement(phrase_show(125, [(80, 100)])))
  expect melody(sounds) == [
    (0, 72), (2_924, 72), (4_224, 62), (4_712, 62), (5_849, 84), (6_337, 84), (6_824, 84),
    (10_000, 84), (10_500, 84), (11_000, 84),
  ]
}

test "the announcer talks from the start of a break until just before its end" {
  sounds = whole_show(Arrangement(phrase_show(145, [(80, 120)])))
  speech = sounds.filter(sound => sound.source is :speech(_))
  expect speech.map(sound => sound.start).min() == 8_000
  expect speech.map(sound => sound.end).max() == 11_850
}

test "a gap that can't be fitted is silent" {
  expect whole_show(Arrangement(phrase_show(105, []))).is_empty()
}

test "the bass walks until the tune's last bar, and then holds one note to its end" {
  sounds = whole_show(Arrangement(phrase_show(125, [])))
  bass = sounds.filter(sound => sound.source is :note(:bass, _, _) and sound.start >= 9_000)
  expect bass.map(sound => (sound.start, sound.end))
    == [(9_000, 9_500), (9_500, 10_000), (10_000, 12_000)]
}

// The proofs say which notes are there. They don't count them, or say that the announcer speaks.
test "in the longest show, each gap's notes are played once, and each break is spoken" {
  // Every 3.5 s has the ending alone, and then a break of a second.
  breaks = List.filled_by(257, i => (Time(i * 35 + 25), Time(i * 35 + 35)))
  sounds = whole_show(Arrangement(phrase_show(8_995, breaks)))
  starts = List.filled_by(257, i => i * 3_500)
  expect melody(sounds) == starts.flat_map(at => [(at, 84), (at + 500, 84), (at + 1_000, 84)])
  speech = sounds.filter(sound => sound.source is :speech(_))
  expect starts.all(at => speech.count(sound => sound.start == at + 2_500) == 1)
}

test "the bar that's said to be sounding is the one that the band is playing" {
  // The gaps are hurried, flagged, slowed and as written. This band's bass stays on the root.
  breaks: List<(Time, Time)> = [(80, 100), (205, 215), (430, 475)]
  show = Show { ..phrase_show(500, breaks), band: :music_box, ring_out: each(0, 5) }
  arranged = Arrangement(show)
  sounds = whole_show(arranged)
  for ms in 1..50_000 by 50 {
    roots = sounds.filter_map(sound => match sound.source {
      :note(:bass, pitch, _) if sound.start <= ms < sound.end => some(pitch % 12)
      else => none
    })

    place = place_in_show(arranged, ms)
    expect roots.first() == place.map(found => Int(show.tune.bars[found.bar].chord.root))
  }
}

// What's still sounding after this time.
fn sounding_after(sounds: [Sound], ms: Int) -> List<(Instrument, Int)> {
  sounds.filter_map(sound => match sound.source {
    :note(instrument, pitch, _) if sound.end > ms => some((instrument, pitch))
    else => none
  })
}

test "the chord and the bass ring, with the melody's last note only if it's held to the end" {
  (line, held) = each(
    ("C C5 - - - - - - -", some(72)),
    ("C C5 - . . . . . .", none),
    ("C C5 - - - - - - .", none),
    ("C C5 - - - - - - E5", some(76)),
    ("C", none),
  )

  var show = Show { ..solo_show(15), band: each(Band.all) }
  show.tune.set_bar(20, sketch.bar(line))
  var wanted = List<(Instrument, Int)>()
  if held is some(pitch) { wanted.push((show.band.lead, pitch)) }
  for pitch in [55, 60, 64, 67] {
    wanted.push((if show.band == :swing { :piano } else { :strings }, pitch))
  }

  wanted.push((:bass, 48))

  sounds = whole_show(Arrangement(show))
  expect sounding_after(sounds, 40_000) == wanted and sounding_after(sounds, 41_499) == wanted
  expect sounding_after(sounds, 41_500).is_empty()
}

test "each gap's ring is over 0.2 s before the announcer speaks or the show ends" {
  // Four gaps have 0.5 s to spare, and the last is hurried to leave a hair over 0.2 s.
  (ring_out, rings) =
    each((2, [200, 200, 200, 200, 1]), (3, [300, 300, 300, 300, 1]), (20, [300, 300, 300, 300, 1]))
  sounds = whole_show(Arrangement(Show { ..crowded_show(), ring_out }))
  basses = sounds.filter(sound => sound.source is :note(:bass, _, _) and sound.ring_ms is not none)
  last_bar_lines = [8_000, 11_500, 17_500, 21_000, 30_299]
  expect basses.map(sound => sound.end) == List.filled_by(5, i => last_bar_lines[i] + rings[i])
}

test "Ring out changes no gap's version, strikes nothing new, and lengthens only the last bar" {
  show = Show { ..each(Example.all).show(), band: each(Band.all) }
  (off, on) = (Arrangement(show), Arrangement(Show { ..show, ring_out: each(1, 20) }))
  expect on.versions == off.versions
  (before, after) = (whole_show(off), whole_show(on))
  expect after.map(sound => (sound.start, sound.source))
    == before.map(sound => (sound.start, sound.source))
  for i, sound in after {
    if sound != before[i] {
      expect place_in_show(off, sound.start + 1)?.bar == show.tune.bars.size - 1
    }
  }
}
