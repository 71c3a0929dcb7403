import sim { Sim }
import ../helpers/sample_shows { phrase_show }
import ./arrangement { Arrangement }
import ./likeness { Percent, smoothness }
import ./opening { Opening }
import ./pace { Leeway, Silence }
import ./sketch
import ./timeline { Span, Timeline }
import ./tune { Join }

fn fit_from_top(show: Show, gap: Time) -> Version? {
  Fitter(show, 600).fit(gap, [show.tune.ending, 0])
}

fn bars_for(show: Show, gap: Time) -> Text? {
  version = try fit_from_top(show, gap)
  version.bars.map(bar => "{bar + 1}").join("")
}

test "the tune is played as written if it fits" {
  expect fit_from_top(phrase_show(600, []), 125)
    == Version { bars: [0, 1, 2, 3, 4, 5], tempo: 12_000 }
}

test "bars are skipped for a short gap, and repeated for a long one" {
  expect bars_for(phrase_show(600, []), 85) == "1456"

  // Several seamless repeats tie here, and the one that lets the tune run on longest is taken.
  expect bars_for(phrase_show(600, []), 165) == "12323456"
}

test "the shortest gap gets the ending alone" { expect bars_for(phrase_show(600, []), 25) == "6" }

test "a forbidden join is replaced by another, until there are none left" {
  var show = phrase_show(600, [])
  show.tune.forbid(Join { from: 0, to: 3 })
  expect bars_for(show, 85) is none
  show.threshold = 70
  expect bars_for(show, 85) == "1256"
}

test "bars follow each other once they're neighbors, even if that was a forbidden join" {
  var show = phrase_show(600, [])
  show.tune.forbid(Join { from: 0, to: 3 })
  for _ in 0..2 { show.remove_bar(1) }
  expect bars_for(show, 85) == "1234"
}

test "a gap that can't be filled has its nearest lengths that can" {
  fitter = Fitter(phrase_show(600, []), 600)
  expect fitter.fit(105, [0, 5]) is none

  // Four bars take 8.33 s at the slowest, and six take 11.54 s at the fastest.
  expect fitter.shorter_fit(105, [0, 5]) == 93 and fitter.longer_fit(105, [0, 5]) == 118
  expect fitter.shorter_fit(10, [0, 5]) is none
}

test "of two lengths that take as many joins, the one that's nearer the tempo wins" {
  tune = sketch.tune(["C", "C", "C", "C", "C", "C", "C", "C", "G7 G5"], 8)
  show = Show { ..phrase_show(600, []), tune, pace: Pace { bpm: 120, leeway: 10 } }
  version = fit_from_top(show, 265) else panic("it should fit")
  expect version.bars.size == 13 and version.tempo == 12_000 and version.splices().size == 1
}

test "a slightly rougher join wins over a large change of tempo" {
  // Thirteen bars would take a seamless repeat of four, but have to go 7% faster.
  tune = sketch.tune(["C", "C", "C", "C", "C", "C", "C", "C", "G7 G5"], 8)
  show = Show { ..phrase_show(600, []), tune, pace: Pace { bpm: 120, leeway: 10 } }
  version = fit_from_top(show, 245) else panic("it should fit")
  expect version.bars.size == 12 and version.tempo == 12_000
}

test "the smoothest join is taken even when rougher ones are let in" {
  expect bars_for(Show { ..phrase_show(600, []), threshold: 0 }, 85) == "1456"
}

test "a bar is repeated on its own when nothing else would do" {
  tune = sketch.tune(["C C5 - - -", "C C5 - - -", "F# . . . . C5 - - -"], 2)
  var show = Show { ..phrase_show(600, []), tune }
  show.tune.forbid(Join { from: 1, to: 0 })
  expect bars_for(show, 85) == "1123"
}

test "a jump may cross the whole of the longest tune, either way" {
  // With every other jump forbidden, it goes from bar 1 to bar 32, or from bar 31 back to bar 1.
  var tune = sketch.tune(List.filled(32, "C"), 31)
  for from in 0..31 {
    for to in 0..32 {
      if (from, to) != (0, 31) and (from, to) != (30, 0) { tune.forbid(Join { from, to }) }
    }
  }

  fitter = Fitter(Show { ..phrase_show(600, []), tune, pace: Pace { bpm: 120, leeway: 0 } }, 1_300)
  expect fitter.fit(45, [0, 31])?.bars == [0, 31]
  expect fitter.fit(1_265, [0, 31])?.bars == version.run(0, 30) + version.run(0, 31)
}

// A plain model of which version is best. It lists every run of bars that the rules allow, and
// scores each as README.md says. It shares only `smoothness` with the search.
fn every_run(show: Show, so_far: List<BarIndex>, count: Int) -> List<List<BarIndex>> {
  (tune, from) = (show.tune, so_far[so_far.size - 1])
  if so_far.size == count {
    return if from == tune.bars.size - 1 { [so_far] } else { [] }
  }

  var runs = List<List<BarIndex>>()
  for to in 0..tune.bars.size {
    join = Join { from, to }
    may_jump = from < tune.ending and to <= tune.ending and not tune.forbidden.has(join)
    if to == from + 1 or (may_jump and smoothness(tune, join) >= show.threshold) {
      runs.append(every_run(show, so_far + [BarIndex(to)], count))
    }
  }

  runs
}

fn penalty(show: Show, version: Version) -> Int {
  var points = (version.tempo - show.pace.bpm * 100).abs() * 5 / show.pace.bpm
  for i in 1..version.bars.size {
    join = Join { from: version.bars[i - 1], to: version.bars[i] }
    if join.to != join.from + 1 { points += 12 + 100 - smoothness(show.tune, join) }
  }

  points
}

// Of the tempos that fit, this tries each from the written one outward.
fn plain_tempo(pace: Pace, gap: Int, count: Int) -> Tempo? {
  for change in 0..=pace.bpm * pace.leeway {
    for tempo in [pace.bpm * 100 + change, pace.bpm * 100 - change] {
      if (gap - pace.silence) * tempo <= count * 240_000 <= (gap - 2) * tempo { return tempo }
    }
  }

  none
}

// For each opening, the least penalty of any version. No more than seven bars fit in 14 s.
fn least_penalties(show: Show, gap: Int) -> List<Int?> {
  var least = List<Int?>()
  tempos = List.filled_by(7, i => plain_tempo(show.pace, gap, i + 1))
  for first in 0..=show.tune.ending {
    var penalties = List<Int>()
    for count in 1..=7 {
      tempo = tempos[count - 1] else continue
      for bars in every_run(show, [first], count) {
        penalties.push(penalty(show, Version { bars, tempo }))
      }
    }

    least.push(penalties.min())
  }

  least
}

const lines = ["C C5 - E5 -", "C C5 - D5 -", "Am C5 - E5 -", "F# . . . . C5 - - -"]

type Phrase = Int where 0 <= it < 4

test "the version that's chosen is as good as any that there is" (
  phrases: [Phrase; 5],
  ending: Phrase,
  forbidden: [(Phrase, Phrase); 2],
  threshold: Percent,
  leeway: Leeway,
  silence: Silence,
  others: List<Phrase>,
) {
  var tune = sketch.tune(phrases.map(phrase => lines[phrase]), ending + 1)
  for (from, to) in forbidden { tune.forbid(Join { from, to }) }
  show = Show { ..phrase_show(600, []), tune, threshold, pace: Pace { bpm: 120, leeway, silence } }
  gap = 10 + Sim.below(130)

  least = least_penalties(show, gap)
  drawn = others.map(bar => BarIndex(bar)).filter(bar => bar <= tune.ending)
  for starts in [[tune.ending, 0].list(), version.run(0, tune.ending), drawn] {
    found = Fitter(show, gap).fit(gap, starts)
    best = starts.filter_map(first => least[first]).min()
    expect found.map(version => penalty(show, version)) == best
    if found is some(version) {
      expect version.bars[0] == starts.first_where(first => least[first] == best)
    }
  }
}

// Of these bars, the earliest whose version is as good as any other's.
fn best_of(least: [Int?], bars: [Int]) -> Int? {
  lowest = try bars.filter_map(bar => least[bar]).min()
  bars.filter(bar => least[bar] == lowest).min()
}

// Where a gap opens, as README.md says under "Where a version opens".
fn plain_opening(show: Show, opening: Opening, previous: Int?, least: [Int?]) -> Int? {
  ending = Int(show.tune.ending)
  cues = [0] + show.tune.marks.map(mark => Int(mark)).filter(mark => mark < ending)
  if opening is :at(bar) {
    return if bar <= ending { best_of(least, [bar]) } else { none }
  }

  if opening == :somewhere_new and previous is some(used) {
    if best_of(least, (cues + [ending]).filter(bar => bar != used)) is some(bar) { return bar }
    return if cues.has(used) or used == ending { best_of(least, [used]) } else { none }
  }

  match best_of(least, [0, ending]) {
    some(bar) => if least[bar] == least[ending] { ending } else { bar }
    none => best_of(least, cues)
  }
}

test "each gap opens where a plain reading of its choice says" (
  phrases: [Phrase; 5],
  threshold: Percent,
  leeway: Leeway,
  silence: Silence,
) {
  var tune = sketch.tune(phrases.map(phrase => lines[phrase]), 1 + Sim.below(4))
  for _ in 0..3 { tune.toggle_mark(Sim.below(5)) }
  var timeline = Timeline(900), start = 0
  for gap in 0..6 {
    end = start + Sim.below(125)
    _ = timeline.lay(gap, Span { start: end, end: end + 10 })
    choices: List<Opening> = [:top, :somewhere_new, :somewhere_new, :at(Sim.below(5))]
    timeline.set_opening(gap, choices[Sim.below(4)])
    start = end + 10
  }

  timeline.set_length(start)
  show = Show { tune, timeline, threshold, pace: Pace { bpm: 120, leeway, silence } }
  var previous: Int? = none
  arranged = Arrangement(show)
  for gap, found in arranged.versions {
    least = least_penalties(show, timeline.gap(gap).length())
    wanted = plain_opening(show, timeline.opening(gap), previous, least)
    expect found.map(version => Int(version.bars[0])) == wanted
    expect arranged.best_from_any_bar(gap).map(version => Int(version.bars[0]))
      == best_of(least, List.filled_by(least.size, bar => bar))
    bar = wanted else continue
    expect found.map(version => penalty(show, version)) == least[bar]
    previous = bar
  }
}
