import ./notation
import ./sketch

fn chords(tune: Tune) -> Text {
  tune.bars.map(bar => notation.chord_name(bar.chord)).join(" ")
}

test "the ending and a forbidden join follow their bars when another is put in or taken out" {
  var tune = sketch.tune(["C", "Dm", "Em", "F", "G7"], 3)
  tune.forbid(Join { from: 2, to: 0 })

  tune.insert(1, sketch.bar("Am"))
  expect chords(tune) == "C Am Dm Em F G7"
  expect tune.ending == 4 and tune.forbidden == [Join { from: 3, to: 0 }]

  tune.remove(2)
  expect chords(tune) == "C Am Em F G7"
  expect tune.ending == 3 and tune.forbidden == [Join { from: 2, to: 0 }]

  tune.remove(0)
  expect tune.ending == 2 and tune.forbidden.is_empty()
}

test "when the ending's only bar is taken out, the last bar becomes the ending" {
  var tune = sketch.tune(["C", "F", "G7"], 2)
  tune.remove(2)
  expect tune.ending == 1
}

test "a join that's forbidden twice is allowed again at once" {
  var tune = sketch.tune(["C", "F", "G7"], 2)
  join = Join { from: 1, to: 0 }
  tune.forbid(join)
  tune.forbid(join)
  tune.allow(join)
  expect tune.forbidden.is_empty()
}
