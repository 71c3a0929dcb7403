import codec
import sha256
import ../helpers/levels { loudness, peak }
import ../helpers/mix_model { is_same_sound, plain_mix }
import ../helpers/sample_shows { phrase_show, solo_show }
import ../rules/arrangement { Arrangement }
import ../rules/examples { Example }
import ../rules/show { Show }
import ../rules/sketch
import ../rules/timeline { Span, Timeline }
import ./band { Band, Instrument }
import ./score { Source }
import ./wav

// The ending alone, and then a break from 2.5 to 4 seconds.
fn short_show(band: Band) -> List<Sound> {
  var show = phrase_show(40, [(25, 40)])
  show.band = band
  score.whole_show(Arrangement(show))
}

test "the band is heard, then there's dead silence, and then the announcer" {
  samples = Mixer(short_show(each(Band.all))).next_block(4_000)
  expect 0.2 < peak(samples, 0, 2_000) < 0.9
  expect peak(samples, 2_000, 2_500) == 0.0
  expect 0.2 < peak(samples, 2_500, 4_000) < 0.9
}

// The digests are of the WAV's samples, from the release before there was a Ring out.
test "an ending and a break sound exactly as they always have" {
  (band, digest) = each(
    (Band.swing, "c6f3a0acbce34185"),
    (Band.music_box, "eca8d23649127d88"),
    (Band.newsroom, "0f4367cbf5021871"),
  )

  var show = Example.breakfast.show(), bytes = List<u8>()
  (show.band, show.timeline) = (band, Timeline(60))
  _ = show.timeline.lay(0, Span { start: 45, end: 60 })
  wav.add_samples(edit bytes, Mixer(score.whole_show(Arrangement(show))).next_block(6_000))
  expect codec.hex(sha256.sha256(bytes)).first_bytes(16) == digest
}

test "it sounds the same in blocks, or from partway through a note" {
  sounds = short_show(:swing)
  whole = Mixer(sounds).next_block(1_000)
  var mixer = Mixer(sounds, from: 130)
  pieces = mixer.next_block(370) + mixer.next_block(500)
  expect pieces == whole[130 * 32..]
}

type Ms = Int where 0 <= it <= 30

test "it agrees with a plain sum, in blocks of any size, anywhere in the longest show" (
  notes: [(Ms, Ms, Instrument); 6],
  from: Ms,
  blocks: [Ms; 4],
  is_late: Bool,
) {
  offset = if is_late { 899_800 } else { 0 }
  sounds = notes.map(((start, length, instrument)) => Sound {
    start: offset + start,
    end: offset + start + length,
    source: :note(instrument, 69, 0.3),
  })

  var mixer = Mixer(sounds, from: offset + from), samples = List<F32>()
  for ms in blocks { samples.append(mixer.next_block(ms)) }
  expect is_same_sound(samples, plain_mix(sounds, offset + from, offset + from + blocks.sum()))
}

test "no sound is dropped from a long score, or from a thick chord" {
  note = Source.note(:bell, 69, 0.3)
  run = List.filled_by(2_000, i => Sound { start: i * 2, end: i * 2 + 3, source: note })
  chord = List.filled_by(100, i => Sound {
    start: 0,
    end: 5_000 - i * 50,
    source: :note(:bass, 40, 0.01),
  })

  var mixer = Mixer(run + chord), samples = List<F32>()
  for _ in 0..25 { samples.append(mixer.next_block(200)) }
  expect is_same_sound(samples, plain_mix(run + chord, 0, 5_000))
}

test "the ring is plain to hear with every band, at any tempo, and with no melody to help" {
  // The ending's two bars take this many tenths of a second.
  (bpm, length) = each((50, 96), (120, 40), (200, 24))
  var show = Show { ..solo_show(15), band: each(Band.all), timeline: Timeline(length + 17) }
  (show.pace.bpm, show.pace.leeway) = (bpm, 0)
  show.tune.set_bar(20, sketch.bar("C"))
  end = length * 100
  samples = Mixer(score.whole_show(Arrangement(show))).next_block(end + 1_700)

  // The first half second is within 10 dB of the bar before the last, and the next within 20.
  playing = loudness(samples, 0, end / 2)
  expect playing > 0.05 and loudness(samples, end, end + 500) > playing * 0.32
  expect loudness(samples, end + 500, end + 1_000) > playing * 0.1
  expect peak(samples, end + 1_500, end + 1_700) == 0.0
}
