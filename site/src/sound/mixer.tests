import codec
import sha256
import ../helpers/mix_model { is_same_sound, plain_mix }
import ../helpers/sample_shows { phrase_show, solo_show }
import ../rules/arrangement { Arrangement }
import ../rules/examples { Example }
import ../rules/show { Show }
import ../rules/sketch
import ../rules/timeline { Span, Timeline }
import ./band { Band, Instrument }
import ./mumble { Syllable, Vowel }
import ./score { Source }
import ./wav

fn peak(samples: [F32], from_ms: Int, to_ms: Int) -> F32 {
  samples[from_ms * 32..to_ms * 32].map(sample => sample.abs()).max() else panic("no samples")
}

// The ending alone, and then a break from 2.5 to 4 seconds.
fn short_show(band: Band) -> List<Sound> {
  var show = phrase_show(40, [(25, 40)])
  show.band = band
  score.whole_show(Arrangement(show))
}

test "the band is heard, then there's dead silence, and then the announcer" {
  samples = Mixer(short_show(each(Band.all))).next_block(4_000)
  expect 0.2 < peak(samples, 0, 2_000) < 0.9
  expect peak(samples, 2_000, 2_500) == 0.0
  expect 0.2 < peak(samples, 2_500, 4_000) < 0.9
}

// The digests are of the WAV's samples, from the release before there was a Ring out.
test "an ending and a break sound exactly as they always have" {
  (band, digest) = each(
    (Band.swing, "c6f3a0acbce34185"),
    (Band.music_box, "eca8d23649127d88"),
    (Band.newsroom, "0f4367cbf5021871"),
  )

  var show = Example.breakfast.show(), bytes = List<u8>()
  (show.band, show.timeline) = (band, Timeline(60))
  _ = show.timeline.lay(0, Span { start: 45, end: 60 })
  wav.add_samples(edit bytes, Mixer(score.whole_show(Arrangement(show))).next_block(6_000))
  expect codec.hex(sha256.sha256(bytes)).first_bytes(16) == digest
}

test "it sounds the same in blocks, or from partway through a note" {
  sounds = short_show(:swing)
  whole = Mixer(sounds).next_block(1_000)
  var mixer = Mixer(sounds, from: 130)
  pieces = mixer.next_block(370) + mixer.next_block(500)
  expect pieces == whole[130 * 32..]
}

test "A4 has 440 cycles in a second, and the melody's other notes are in tune with it" {
  (pitch, hertz) = each((69, 440), (60, 262), (66, 370), (84, 1_046))
  sound = Sound {
    start: 0,
    end: 1_000,
    source: :note(each(Instrument.vibes, Instrument.bell), pitch, 0.3),
  }

  samples = Mixer([sound]).next_block(1_000)

  // By the second half, the overtones have died away.
  var rises = 0
  for i in 16_000..samples.size {
    if samples[i - 1] < 0.0 and samples[i] >= 0.0 { rises += 1 }
  }

  expect (rises - hertz / 2).abs() <= 1
}

test "no instrument starts or stops with a click" {
  samples = synth.render(Sound { start: 0, end: 200, source: :note(each(Instrument.all), 60, 0.3) })
  expect samples[0] == 0.0 and samples[samples.size - 1] == 0.0
  expect samples.any(sample => sample.abs() > 0.1)
}

type Ms = Int where 0 <= it <= 30

test "it agrees with a plain sum, in blocks of any size, anywhere in the longest show" (
  notes: [(Ms, Ms, Instrument); 6],
  from: Ms,
  blocks: [Ms; 4],
  is_late: Bool,
) {
  offset = if is_late { 899_800 } else { 0 }
  sounds = notes.map(((start, length, instrument)) => Sound {
    start: offset + start,
    end: offset + start + length,
    source: :note(instrument, 69, 0.3),
  })

  var mixer = Mixer(sounds, from: offset + from), samples = List<F32>()
  for ms in blocks { samples.append(mixer.next_block(ms)) }
  expect is_same_sound(samples, plain_mix(sounds, offset + from, offset + from + blocks.sum()))
}

test "no sound is dropped from a long score, or from a thick chord" {
  note = Source.note(:bell, 69, 0.3)
  run = List.filled_by(2_000, i => Sound { start: i * 2, end: i * 2 + 3, source: note })
  chord = List.filled_by(100, i => Sound {
    start: 0,
    end: 5_000 - i * 50,
    source: :note(:bass, 40, 0.01),
  })

  var mixer = Mixer(run + chord), samples = List<F32>()
  for _ in 0..25 { samples.append(mixer.next_block(200)) }
  expect is_same_sound(samples, plain_mix(run + chord, 0, 5_000))
}

test "each instrument is heard at every pitch, and so is each vowel" {
  for instrument in Instrument.all {
    for pitch in 40..=84 {
      sound = Sound { start: 0, end: 140, source: :note(instrument, pitch, 0.3) }
      expect peak(Mixer([sound]).next_block(140), 0, 140) > 0.05
    }
  }

  for vowel in Vowel.all {
    syllable = Syllable { vowel, has_hiss: false, from: 150.0, to: 105.0 }
    sound = Sound { start: 0, end: 140, source: :speech(syllable) }
    expect peak(Mixer([sound]).next_block(140), 0, 140) > 0.05
  }
}

// A note that's written to last so long, and then rings out.
fn ringing_note(instrument: Instrument, written_ms: Int, ring_ms: Int) -> List<F32> {
  end = written_ms + ring_ms
  Mixer([Sound { start: 0, end, source: :note(instrument, 69, 0.3), ring_ms }]).next_block(end)
}

const pitched: List<Instrument> = [:vibes, :bell, :horn, :piano, :strings, :bass]

test "a note that rings out is still strong at the bar line, and fades smoothly to nothing" {
  // These are the shortest and the longest that a bar can be.
  (written, ring) = (each(1_090, 5_333), each(200, 2_000))
  samples = ringing_note(each(pitched), written, ring)
  expect peak(samples, written - 20, written) > 0.1
  levels =
    List.filled_by(20, i => peak(samples, written + ring * i / 20, written + ring * (i + 1) / 20))
  expect levels[0] > 0.09 and levels[10] > 0.02 and levels[19] < 0.002
  for i in 1..20 { expect 0.0 < levels[i - 1] - levels[i] < 0.015 }
  expect samples[samples.size - 1] == 0.0
}

test "with little or no room to ring, a note fades before the bar line, and isn't held up" {
  instrument = each(pitched)
  samples = ringing_note(instrument, 2_000, each(0, 1))
  cut = Mixer([Sound { start: 0, end: 2_000, source: :note(instrument, 69, 0.3) }])
    .next_block(2_000)
  expect samples[..1_800 * 32] == cut[..1_800 * 32]
  expect peak(samples, 1_950, 2_000) < peak(cut, 1_950, 2_000) / 5.0
}

test "a note that's shorter than the fade is still heard" {
  expect peak(ringing_note(each(Band.all).lead, 90, 0), 0, 90) > 0.1
}

fn loudness(samples: [F32], from_ms: Int, to_ms: Int) -> F64 {
  part = samples[from_ms * 32..to_ms * 32]
  (part.sum(sample => F64(sample * sample)) / F64(part.size)).sqrt()
}

test "the ring is plain to hear with every band, at any tempo, and with no melody to help" {
  // The ending's two bars take this many tenths of a second.
  (bpm, length) = each((50, 96), (120, 40), (200, 24))
  var show = Show { ..solo_show(15), band: each(Band.all), timeline: Timeline(length + 17) }
  (show.pace.bpm, show.pace.leeway) = (bpm, 0)
  show.tune.set_bar(20, sketch.bar("C"))
  end = length * 100
  samples = Mixer(score.whole_show(Arrangement(show))).next_block(end + 1_700)

  // The first half second is within 10 dB of the bar before the last, and the next within 20.
  playing = loudness(samples, 0, end / 2)
  expect playing > 0.05 and loudness(samples, end, end + 500) > playing * 0.32
  expect loudness(samples, end + 500, end + 1_000) > playing * 0.1
  expect peak(samples, end + 1_500, end + 1_700) == 0.0
}
