// What the players do in one bar. It depends on that bar alone, so a splice can't upset them.
import json { Json }
import ../rules/bar { Bar, Chord, Note, steps_per_bar }

// Six to a beat, so that a beat can be split evenly or with a swing.
pub const ticks_per_bar = 24

pub table Band | title: Str       | lead: Instrument | offbeat: Int {
  swing        | "Swing quartet"  | :vibes           | 4
  music_box    | "Music box"      | :bell            | 3
  newsroom     | "Newsroom brass" | :horn            | 3
}

pub Band is Json

pub type Instrument = vibes | bell | horn | piano | strings | bass | kick | snare | cymbal

// A hit may last into the next bar. `tick` and `ticks` are when it starts and how long it lasts.
// One that `rings_out` goes on past the end of the tune, if Ring out is on.
pub data Hit {
  instrument: Instrument,
  pitch: Int = 0,
  tick: Int,
  ticks: Int,
  level: F64,
  rings_out: Bool = false,
} where 0 <= tick < ticks_per_bar and 0 < ticks <= 2 * ticks_per_bar

// In the tune's last bar, the band stops keeping time and holds the chord.
pub fn Band.play(self, bar: Bar, is_last: Bool) -> List<Hit> {
  claim every note in bar.notes { result.any(hit => sounds_note(self, hit, note)) }

  // Even a bar of rests is heard, since the bass begins it.
  claim result.any(hit => sounds_root(hit, bar.chord))

  // Only the last bar rings out, and what rings is sounding right up to its end.
  claim every hit in result { hit.rings_out == (is_last and should_ring(self, bar, hit)) }
  claim every hit in result { not hit.rings_out or hit.tick + hit.ticks >= 24 }
  claim never panics

  backing = match self {
    _ if is_last => @last_chord(bar.chord)
    :swing => swing_backing(bar.chord)
    :music_box => music_box_backing(bar.chord)
    :newsroom => newsroom_backing(bar.chord)
  }

  @melody(bar, is_last) + backing
}

// The lead plays the note aloud, on its step or swung a tick after it, and holds it to its end.
pub spec fn sounds_note(band: Band, hit: Hit, note: Note) -> Bool {
  hit.instrument == band.lead
    and hit.pitch == note.pitch
    and 0 <= hit.tick - note.first * 3 <= note.first % 2
    and hit.tick + hit.ticks >= (note.last + 1) * 3
    and hit.level >= 0.1
}

pub spec fn sounds_root(hit: Hit, chord: Chord) -> Bool {
  hit.instrument == :bass and hit.pitch % 12 == chord.root and hit.tick == 0 and hit.level >= 0.1
}

// The chord and the bass ring, and so does a melody note that takes in the eighth step. No drum
// does.
spec fn should_ring(band: Band, bar: Bar, hit: Hit) -> Bool {
  match hit.instrument {
    :piano | :strings | :bass => true
    :vibes | :bell | :horn => bar.notes.any(note => note.last == 7 and sounds_note(band, hit, note))
    :kick | :snare | :cymbal => false
  }
}

fn Band.melody(self, bar: Bar, is_last: Bool) -> List<Hit> {
  // A struck note sounds for an eighth longer than it's written. A blown one stops with the breath.
  overhang = if @lead == :horn { 0 } else { 3 }
  bar.notes.map(note => {
    tick = @tick_of(note.first)
    ticks = @tick_of(note.last + 1) - tick + overhang
    rings_out = is_last and note.last == steps_per_bar - 1
    Hit { instrument: @lead, pitch: note.pitch, tick, ticks, level: 0.3, rings_out }
  })
}

fn Band.tick_of(self, step: Int) -> Int { step / 2 * 6 + step % 2 * @offbeat }

fn Band.last_chord(self, chord: Chord) -> List<Hit> {
  claim result.any(hit => sounds_root(hit, chord))

  voices = strum(if self == :swing { :piano } else { :strings }, chord, 0, ticks_per_bar, 0.08)
  var hits = voices.map(hit => Hit { ..hit, rings_out: true })
  hits.push(Hit { ..bass_note(chord.root, 0, ticks_per_bar), rings_out: true })
  if self != :music_box {
    hits.push(Hit { instrument: :kick, tick: 0, ticks: 6, level: 0.3 })
    hits.push(Hit { instrument: :cymbal, tick: 0, ticks: ticks_per_bar, level: 0.1 })
  }

  hits
}

// The bass walks, the piano plays a Charleston, and the drummer uses brushes.
fn swing_backing(chord: Chord) -> List<Hit> {
  claim result.any(hit => sounds_root(hit, chord))

  [root, third, fifth, _] = chord.voicing()
  var hits = strum(:piano, chord, 0, 7, 0.06) + strum(:piano, chord, 10, 5, 0.05)
  for beat, tone in [root, third, fifth, third] { hits.push(bass_note(tone, beat * 6, 6)) }
  hits + drum(:cymbal, [0, 6, 10, 12, 18, 22], 0.045) + drum(:snare, [6, 18], 0.05)
}

fn music_box_backing(chord: Chord) -> List<Hit> {
  claim result.any(hit => sounds_root(hit, chord))

  voices = close_voicing(chord)
  var hits = strum(:strings, chord, 0, ticks_per_bar + 2, 0.03)
  for step in 0..steps_per_bar {
    pitch = voices[[0, 1, 2, 3, 2, 3, 2, 1][step]]
    hits.push(Hit { instrument: :bell, pitch, tick: step * 3, ticks: 8, level: 0.09 })
  }

  hits + [bass_note(chord.root, 0, ticks_per_bar)]
}

fn newsroom_backing(chord: Chord) -> List<Hit> {
  claim result.any(hit => sounds_root(hit, chord))

  var hits = strum(:strings, chord, 0, ticks_per_bar + 1, 0.045)
  for step in 0..steps_per_bar { hits.push(bass_note(chord.root, step * 3, 3)) }
  hits
    + drum(:kick, [0, 9, 12], 0.3)
    + drum(:snare, [6, 18], 0.13)
    + drum(:cymbal, [3, 9, 15, 21], 0.05)
}

fn strum(instrument: Instrument, chord: Chord, tick: Int, ticks: Int, level: F64) -> List<Hit> {
  close_voicing(chord).map(pitch => Hit { instrument, pitch, tick, ticks, level })
}

// The chord's notes in the octave above G3, lowest first, so that one chord lies near the next.
fn close_voicing(chord: Chord) -> List<Int> {
  var pitches = chord.voicing().map(tone => 55 + (tone + 5) % 12)
  if pitches[3] == pitches[0] {
    pitches[3] = min(pitches[0], min(pitches[1], pitches[2])) + 12
  }

  pitches.sorted()
}

fn bass_note(tone: Int, tick: Int, ticks: Int) -> Hit {
  Hit { instrument: :bass, pitch: 40 + (tone + 8) % 12, tick, ticks, level: 0.24 }
}

fn drum(instrument: Instrument, ticks: [Int], level: F64) -> List<Hit> {
  ticks.map(tick => Hit { instrument, tick, ticks: 4, level })
}
