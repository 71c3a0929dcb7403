import sim { Sim }
import ../helpers/fit_model { least_penalties, penalty }
import ../helpers/sample_shows { Phrase, drawn_tune, phrase_show }
import ./likeness { Percent }
import ./pace { Leeway, Silence }
import ./sketch
import ./tune { Join }

fn fit_from_top(show: Show, gap: Time) -> Version? {
  Fitter(show, 600).fit(gap, [show.tune.ending, 0])
}

fn bars_for(show: Show, gap: Time) -> Text? {
  version = try fit_from_top(show, gap)
  version.bars.map(bar => "{bar + 1}").join("")
}

test "the tune is played as written if it fits" {
  expect fit_from_top(phrase_show(600, []), 125)
    == Version { bars: [0, 1, 2, 3, 4, 5], tempo: 12_000 }
}

test "bars are skipped for a short gap, and repeated for a long one" {
  expect bars_for(phrase_show(600, []), 85) == "1456"

  // Several seamless repeats tie here, and the one that lets the tune run on longest is taken.
  expect bars_for(phrase_show(600, []), 165) == "12323456"
}

test "the shortest gap gets the ending alone" { expect bars_for(phrase_show(600, []), 25) == "6" }

test "a forbidden join is replaced by another, until there are none left" {
  var show = phrase_show(600, [])
  show.tune.forbid(Join { from: 0, to: 3 })
  expect bars_for(show, 85) is none
  show.threshold = 70
  expect bars_for(show, 85) == "1256"
}

test "bars follow each other once they're neighbors, even if that was a forbidden join" {
  var show = phrase_show(600, [])
  show.tune.forbid(Join { from: 0, to: 3 })
  for _ in 0..2 { show.remove_bar(1) }
  expect bars_for(show, 85) == "1234"
}

test "a gap that can't be filled has its nearest lengths that can" {
  fitter = Fitter(phrase_show(600, []), 600)
  expect fitter.fit(105, [0, 5]) is none

  // Four bars take 8.33 s at the slowest, and six take 11.54 s at the fastest.
  expect fitter.shorter_fit(105, [0, 5]) == 93 and fitter.longer_fit(105, [0, 5]) == 118
  expect fitter.shorter_fit(10, [0, 5]) is none
}

test "of two lengths that take as many joins, the one that's nearer the tempo wins" {
  tune = sketch.tune(["C", "C", "C", "C", "C", "C", "C", "C", "G7 G5"], 8)
  show = Show { ..phrase_show(600, []), tune, pace: Pace { bpm: 120, leeway: 10 } }
  version = fit_from_top(show, 265) else panic("it should fit")
  expect version.bars.size == 13 and version.tempo == 12_000 and version.splices().size == 1
}

test "a slightly rougher join wins over a large change of tempo" {
  // Thirteen bars would take a seamless repeat of four, but have to go 7% faster.
  tune = sketch.tune(["C", "C", "C", "C", "C", "C", "C", "C", "G7 G5"], 8)
  show = Show { ..phrase_show(600, []), tune, pace: Pace { bpm: 120, leeway: 10 } }
  version = fit_from_top(show, 245) else panic("it should fit")
  expect version.bars.size == 12 and version.tempo == 12_000
}

test "the smoothest join is taken even when rougher ones are let in" {
  expect bars_for(Show { ..phrase_show(600, []), threshold: 0 }, 85) == "1456"
}

test "a bar is repeated on its own when nothing else would do" {
  tune = sketch.tune(["C C5 - - -", "C C5 - - -", "F# . . . . C5 - - -"], 2)
  var show = Show { ..phrase_show(600, []), tune }
  show.tune.forbid(Join { from: 1, to: 0 })
  expect bars_for(show, 85) == "1123"
}

test "a jump may cross the whole of the longest tune, either way" {
  // With every other jump forbidden, it goes from bar 1 to bar 32, or from bar 31 back to bar 1.
  var tune = sketch.tune(List.filled(32, "C"), 31)
  for from in 0..31 {
    for to in 0..32 {
      if (from, to) != (0, 31) and (from, to) != (30, 0) { tune.forbid(Join { from, to }) }
    }
  }

  fitter = Fitter(Show { ..phrase_show(600, []), tune, pace: Pace { bpm: 120, leeway: 0 } }, 1_300)
  expect fitter.fit(45, [0, 31])?.bars == [0, 31]
  expect fitter.fit(1_265, [0, 31])?.bars == version.run(0, 30) + version.run(0, 31)
}

test "the version that's chosen is as good as any that there is" (
  phrases: [Phrase; 5],
  ending: Phrase,
  forbidden: [(Phrase, Phrase); 2],
  threshold: Percent,
  leeway: Leeway,
  silence: Silence,
  others: List<Phrase>,
) {
  var tune = drawn_tune(phrases, ending + 1)
  for (from, to) in forbidden { tune.forbid(Join { from, to }) }
  show = Show { ..phrase_show(600, []), tune, threshold, pace: Pace { bpm: 120, leeway, silence } }
  gap = 10 + Sim.below(130)

  least = least_penalties(show, gap)
  drawn = others.map(bar => BarIndex(bar)).filter(bar => bar <= tune.ending)
  for starts in [[tune.ending, 0].list(), version.run(0, tune.ending), drawn] {
    found = Fitter(show, gap).fit(gap, starts)
    best = starts.filter_map(first => least[first]).min()
    expect found.map(version => penalty(show, version)) == best
    if found is some(version) {
      expect version.bars[0] == starts.first_where(first => least[first] == best)
    }
  }
}
