// Tunes that are written in the source, for the examples and the tests.
import ./bar { Bar }
import ./notation
import ./tune { BarIndex, Tune }

// Each line is a chord and then a melody, as in "Am E5 - C5 -".
pub fn tune(lines: [Str], ending: BarIndex) -> Tune { Tune(lines.map(bar), ending) }

pub fn bar(line: Str) -> Bar {
  (name, melody) = line.cut(' ')
  chord = notation.read_chord(name) else panic("{name} isn't a chord")
  notation.read_melody(melody else "", chord) catch e { panic("{e.advice()}") }
}
