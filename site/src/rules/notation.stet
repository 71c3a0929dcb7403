// Notes, chords and melodies as text. A melody has a word for each step: a note such as "F#5"
// starts there, "-" holds the note before, and "." is a rest.
import ./bar { Bar, Chord, Note, Pitch, Quality, Step, Tone, steps_per_bar }

pub const tone_names: List<Text> = ["C", "C#", "D", "Eb", "E", "F", "F#", "G", "Ab", "A", "Bb", "B"]

pub type Mistake = too_many_steps | nothing_to_hold | not_a_note(Text) | out_of_range(Text)

pub fn Mistake.advice(self) -> Text {
  match self {
    :too_many_steps => "A bar has room for eight steps."
    :nothing_to_hold => "A dash holds a note, so it has to come after one."
    :not_a_note(word) => "“{word}” isn't a note. Write one like C5, F#4 or Bb5."
    :out_of_range(word) => "{word} is out of range. Notes go from C4 to C6."
  }
}

pub fn pitch_name(pitch: Pitch) -> Text { "{tone_names[pitch % 12]}{pitch / 12 - 1}" }

pub fn chord_name(chord: Chord) -> Text { "{tone_names[chord.root]}{chord.quality.suffix}" }

pub fn write_melody(bar: Bar) -> Text {
  words = List.filled_by(steps_per_bar, step => match bar.note_at(step) {
    some(note) if note.first == step => pitch_name(note.pitch)
    some(_) => "-"
    none => "."
  })

  words.join(" ")
}

// Steps that are left off the end are rests.
pub fn read_melody(text: Str, chord: Chord) -> Bar fails Mistake {
  claim if succeeds { result.chord == chord }

  var bar = Bar(chord: chord)
  for index, word in text.words().list() {
    step = Step.of(index) else fail Mistake.too_many_steps
    match word {
      "." => {}
      "-" => {
        held = bar.note_at(step - 1) else fail Mistake.nothing_to_hold
        bar.write(Note { ..held, last: step })
      }
      else => bar.write(Note { first: step, last: step, pitch: read_pitch(word) })
    }
  }

  bar
}

pub fn read_chord(text: Str) -> Chord? {
  (semitones, suffix) = try read_tone(text)
  quality = try Quality.all.first_where(quality => quality.suffix == suffix)
  Chord { root: semitones.floor_mod(12), quality }
}

fn read_pitch(word: Str) -> Pitch fails Mistake {
  (semitones, rest) = read_tone(word) else fail Mistake.not_a_note(word)
  if rest.size != 1 { fail Mistake.not_a_note(word) }
  octave = rest.parse_digits(10) else fail Mistake.not_a_note(word)
  Pitch.of((octave + 1) * 12 + semitones) else fail Mistake.out_of_range(word)
}

// Reads a letter and any sharp or flat. Returns the semitones above C, and the text that follows.
fn read_tone(text: Str) -> (Int, Str)? {
  letter = text.first_bytes(1).upper_ascii()
  natural = try tone_names.find(letter)
  rest = text[1..]
  if rest.strip_prefix("#") is some(after) { return (natural + 1, after) }
  if rest.strip_prefix("b") is some(after) { return (natural - 1, after) }
  (natural, rest)
}
