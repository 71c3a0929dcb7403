// Each instrument by itself. Most are heard through the mixer, so their levels are the speaker's.
import ../helpers/levels { peak }
import ./band { Band }
import ./mixer { Mixer }
import ./mumble { Vowel }

test "A4 has 440 cycles in a second, and the melody's other notes are in tune with it" {
  (pitch, hertz) = each((69, 440), (60, 262), (66, 370), (84, 1_046))
  sound = Sound {
    start: 0,
    end: 1_000,
    source: :note(each(Instrument.vibes, Instrument.bell), pitch, 0.3),
  }

  samples = Mixer([sound]).next_block(1_000)

  // By the second half, the overtones have died away.
  var rises = 0
  for i in 16_000..samples.size {
    if samples[i - 1] < 0.0 and samples[i] >= 0.0 { rises += 1 }
  }

  expect (rises - hertz / 2).abs() <= 1
}

test "no instrument starts or stops with a click" {
  samples = render(Sound { start: 0, end: 200, source: :note(each(Instrument.all), 60, 0.3) })
  expect samples[0] == 0.0 and samples[samples.size - 1] == 0.0
  expect samples.any(sample => sample.abs() > 0.1)
}

test "each instrument is heard at every pitch, and so is each vowel" {
  for instrument in Instrument.all {
    for pitch in 40..=84 {
      sound = Sound { start: 0, end: 140, source: :note(instrument, pitch, 0.3) }
      expect peak(Mixer([sound]).next_block(140), 0, 140) > 0.05
    }
  }

  for vowel in Vowel.all {
    syllable = Syllable { vowel, has_hiss: false, from: 150.0, to: 105.0 }
    sound = Sound { start: 0, end: 140, source: :speech(syllable) }
    expect peak(Mixer([sound]).next_block(140), 0, 140) > 0.05
  }
}

// A note that's written to last so long, and then rings out.
fn ringing_note(instrument: Instrument, written_ms: Int, ring_ms: Int) -> List<F32> {
  end = written_ms + ring_ms
  Mixer([Sound { start: 0, end, source: :note(instrument, 69, 0.3), ring_ms }]).next_block(end)
}

const pitched: List<Instrument> = [:vibes, :bell, :horn, :piano, :strings, :bass]

test "a note that rings out is still strong at the bar line, and fades smoothly to nothing" {
  // These are the shortest and the longest that a bar can be.
  (written, ring) = (each(1_090, 5_333), each(200, 2_000))
  samples = ringing_note(each(pitched), written, ring)
  expect peak(samples, written - 20, written) > 0.1
  levels =
    List.filled_by(20, i => peak(samples, written + ring * i / 20, written + ring * (i + 1) / 20))
  expect levels[0] > 0.09 and levels[10] > 0.02 and levels[19] < 0.002
  for i in 1..20 { expect 0.0 < levels[i - 1] - levels[i] < 0.015 }
  expect samples[samples.size - 1] == 0.0
}

test "with little or no room to ring, a note fades before the bar line, and isn't held up" {
  instrument = each(pitched)
  samples = ringing_note(instrument, 2_000, each(0, 1))
  cut = Mixer([Sound { start: 0, end: 2_000, source: :note(instrument, 69, 0.3) }])
    .next_block(2_000)
  expect samples[..1_800 * 32] == cut[..1_800 * 32]
  expect peak(samples, 1_950, 2_000) < peak(cut, 1_950, 2_000) / 5.0
}

test "a note that's shorter than the fade is still heard" {
  expect peak(ringing_note(each(Band.all).lead, 90, 0), 0, 90) > 0.1
}
