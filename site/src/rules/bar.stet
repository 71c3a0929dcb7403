// One bar of four beats: a chord, and a melody of eight steps. No note crosses a bar line, so a
// splice never cuts one short.
import json { Json }

pub const steps_per_bar = 8

// Pitches are MIDI's numbers, from middle C up two octaves.
pub const lowest_pitch = 60
pub const highest_pitch = 84

pub type Pitch = Int where lowest_pitch <= it <= highest_pitch
pub type Step = Int where 0 <= it < steps_per_bar

// A note's place in the octave, in semitones above C.
pub type Tone = Int where 0 <= it < 12

// `third` and `top` are two of the chord's notes, in semitones above its root.
pub table Quality | title: Str  | suffix: Str | third: Int | top: Int {
  major           | "major"     | ""          | 4          | 12
  minor           | "minor"     | "m"         | 3          | 12
  seventh         | "7th"       | "7"         | 4          | 10
  minor_seventh   | "minor 7th" | "m7"        | 3          | 10
}

pub data Chord { root: Tone = 0, quality: Quality = :major }

// A note sounds on every step from `first` to `last`.
pub data Note { first: Step, last: Step, pitch: Pitch } where first <= last

pub type Bar { pub chord: Chord, pub readonly notes: List<Note> }
  // allow(slow-guard): the test fails by the ninth note, since there are only eight steps.
  // The melody has one note at a time.
  claim every i, a in @notes {
    every j, b in @notes { i == j or not a.overlaps(b) }
  }

Quality is Json
Chord is Json
Note is Json
pub Bar is Json

// The chord's four notes, in semitones above C. The last may be the root again, an octave up.
pub fn Chord.voicing(self) -> [Int; 4] {
  [@root, @root + @quality.third, @root + 7, @root + @quality.top]
}

pub fn Chord.has(self, pitch: Int) -> Bool { @voicing().any(voice => voice % 12 == pitch % 12) }

pub fn Note.length(self) -> Int { @last - @first + 1 }

fn Note.overlaps(self, other: Note) -> Bool { @first <= other.last and other.first <= @last }

pub fn Bar.new(chord: Chord = Chord {}) -> Bar { Bar { chord, notes: [] } }

pub fn Bar.note_at(self, step: Int) -> Note? {
  @notes.first_where(note => note.first <= step <= note.last)
}

// A note that runs into the new one is cut short, and one that begins under it goes.
pub fn Bar.write(edit self, note: Note) {
  claim @notes.has(note)
  claim @chord == old @chord
  claim every other in old @notes { other.overlaps(note) or @notes.has(other) }

  var notes = List<Note>()
  for step in 0..steps_per_bar {
    if step == note.first { notes.push(note) }
    other = @note_at(step) else continue
    if other.first != step { continue }
    if step < note.first {
      notes.push(Note { ..other, last: min(other.last, note.first - 1) })
    } else if step > note.last {
      notes.push(other)
    }
  }

  @notes = notes
}

pub fn Bar.erase(edit self, step: Step) {
  claim @note_at(step) is none
  claim @chord == old @chord
  claim every other in old @notes { other.first <= step <= other.last or @notes.has(other) }

  @notes.retain(note => not (note.first <= step <= note.last))
}
