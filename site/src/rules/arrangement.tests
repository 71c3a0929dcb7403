import sim { Sim }
import ../helpers/fit_model { least_penalties, penalty }
import ../helpers/sample_shows { Phrase, drawn_tune, phrase_show }
import ./likeness { Percent }
import ./pace { Leeway, Pace, Silence }
import ./sketch
import ./timeline { Timeline }
import ./tune { BarIndex, Join }

type Seconds = Int where 0 <= it <= 40
type SmallBar = Int where 0 <= it < 6

// Any jump will do here, unless it's forbidden.
fn show_with(pace: Pace, breaks: [(Seconds, Seconds)], forbidden: [(SmallBar, SmallBar)]) -> Show {
  var tune = sketch.tune(["C C5", "F F5", "C E5", "G7 D5", "G7 B4", "C C5"], 4)
  for (from, to) in forbidden { tune.forbid(Join { from, to }) }
  var timeline = Timeline(450)
  for (start, length) in breaks {
    gap = timeline.gap_at(start * 10) else continue
    _ = timeline.lay(gap, Span { start: start * 10, end: start * 10 + length })
  }

  Show { tune, pace, timeline, threshold: 0 }
}

test "each gap gets a version, is flagged, or is empty" {
  arranged = Arrangement(show_with(Pace { bpm: 120 }, [(0, 20), (15, 10), (19, 15)], []))
  expect arranged.versions.map(version => version?.bars.size else 0) == [0, 6, 0, 12]
  expect arranged.flagged() == [2]
  expect arranged.remedies(2) == [0, 41]
}

test "a cue is used only if no version from the top would fit" {
  // Bars 3 to 6 would fill 8.5 s with no splice, and only bars 2 to 6 fill 10.5 s.
  var show = phrase_show(200, [(85, 95)])
  show.tune.toggle_mark(2)
  expect Arrangement(show).flagged() == [1]
  show.tune.toggle_mark(1)
  expect Arrangement(show).versions.map(found => found?.bars) == [[0, 3, 4, 5], [1, 2, 3, 4, 5]]
}

test "the ending alone is still taken over an equally good version from the top" {
  // One bar or two would leave no more than 3 s of silence, at the written tempo.
  tune = sketch.tune(["C", "C"], 1)
  show = Show { tune, pace: Pace { bpm: 120, silence: 30 }, timeline: Timeline(45) }
  expect Arrangement(show).versions[0]?.bars == [1]
}

fn first_bars(show: Show) -> List<BarIndex?> {
  Arrangement(show).versions.map(found => found.map(version => version.bars[0]))
}

test "somewhere new looks back past flagged and empty gaps, and with none acts as from the top" {
  // The gaps are a sliver, 8.5 s, a sliver, nothing and 8.5 s. Bar 3 would need no splice.
  var show = phrase_show(220, [(5, 15), (100, 110), (115, 125), (125, 135)])
  show.tune.toggle_mark(2)
  for gap in 0..5 { show.timeline.set_opening(gap, :somewhere_new) }
  expect first_bars(show) == [none, 0, none, none, 2]
}

test "somewhere new falls back on the same bar only if that's a cue or the ending's first" {
  // Only bars 2 to 6 fill 10.5 s, and only the ending fills 2.5 s.
  var show = phrase_show(290, [(105, 115), (220, 230), (255, 265)])
  show.timeline.set_opening(0, :at(1))
  for gap in 1..4 { show.timeline.set_opening(gap, :somewhere_new) }
  expect first_bars(show) == [1, none, 5, 5]
  show.tune.toggle_mark(1)
  expect first_bars(show) == [1, 1, 5, 5]
}

test "a break is placed so that the part before it fits under the gap's choice" {
  var show = phrase_show(200, [])
  show.timeline.set_opening(0, :at(1))
  _ = show.timeline.lay(0, Arrangement(show).place_for_break(0, 10))
  expect first_bars(show) == [1, 0]
}

test "a join is listed for each gap that takes it, even after one that's flagged" {
  // The gaps have 1, 4, 5, 6, then a flag, then 1, 2, 3, 2, 3, 4, 5, 6, and then the first again.
  arranged = Arrangement(phrase_show(370, [(85, 95), (100, 110), (275, 285)]))
  gaps = arranged.gaps_by_join()
  expect gaps.size == 2 and gaps.get(Join { from: 0, to: 3 }) == [0, 3]
  expect gaps.get(Join { from: 2, to: 1 }) == [2]
}

test "a remedy makes its gap fit, and leaves the others as they were" (
  pace: Pace,
  breaks: [(Seconds, Seconds); 3],
  forbidden: List<(SmallBar, SmallBar)>,
  chosen: [SmallBar?; 4],
) {
  var drawn = show_with(pace, breaks, forbidden)
  for gap in 0..=drawn.timeline.breaks.size {
    if chosen[gap] is some(bar) { drawn.timeline.set_opening(gap, :at(bar)) }
  }

  before = Arrangement(drawn)
  for index in 0..before.versions.size {
    if not before.is_flagged(index) { continue }
    for length in before.remedies(index) {
      var show = before.show
      show.timeline.resize_gap(index, length)
      for other, version in Arrangement(show).versions {
        expect if other == index {
          (version is none) == (length == 0)
        } else {
          version == before.versions[other]
        }
      }
    }
  }
}

test "a short show is offered the length of a long, slow tune" {
  // It's all ending, so only the whole tune will do. As written, that takes 153.6 s.
  tune = sketch.tune(List.filled(32, "C"), 0)
  pace = Pace { bpm: 50, leeway: 4 }
  arranged = Arrangement(Show { tune, pace, timeline: Timeline(100) })

  // At its fastest it takes 147.7 s, and then there's a breath.
  expect arranged.remedies(0) == [1_479]
}

// The remedies are found with a fitter that looks only so far. This one looks much further.
test "the remedies are the nearest lengths that fit" (
  pace: Pace,
  length: Seconds,
  forbidden: List<(SmallBar, SmallBar)>,
  has_joins: Bool,
  cue: SmallBar,
  chosen: SmallBar?,
) {
  var show = Show {
    ..show_with(pace, [], forbidden),
    timeline: Timeline(length * 10 + 10),
    threshold: if has_joins { 0 } else { 100 },
  }

  show.tune.toggle_mark(cue)
  var starts: List<BarIndex> = [0, min(cue, 4), 4]
  if chosen is some(bar) {
    show.timeline.set_opening(0, :at(bar))
    starts = if bar <= 4 { [bar] } else { [] }
  }

  fitter = Fitter(show, 1_500)
  fitting = List
    .filled_by(1_501, other => Time(other))
    .filter(other => fitter.fit(other, starts) is not none)
  shorter = fitting.last_where(other => other < show.timeline.length)
  longer = fitting.first_where(other => other > show.timeline.length)
  expect Arrangement(show).remedies(0) == [shorter, longer].filter_map(other => other)
}

// Of these bars, the earliest whose version is as good as any other's.
fn best_of(least: [Int?], bars: [Int]) -> Int? {
  lowest = try bars.filter_map(bar => least[bar]).min()
  bars.filter(bar => least[bar] == lowest).min()
}

// Where a gap opens, as README.md says under "Where a version opens".
fn plain_opening(show: Show, opening: Opening, previous: Int?, least: [Int?]) -> Int? {
  ending = Int(show.tune.ending)
  cues = [0] + show.tune.marks.map(mark => Int(mark)).filter(mark => mark < ending)
  if opening is :at(bar) {
    return if bar <= ending { best_of(least, [bar]) } else { none }
  }

  if opening == :somewhere_new and previous is some(used) {
    if best_of(least, (cues + [ending]).filter(bar => bar != used)) is some(bar) { return bar }
    return if cues.has(used) or used == ending { best_of(least, [used]) } else { none }
  }

  match best_of(least, [0, ending]) {
    some(bar) => if least[bar] == least[ending] { ending } else { bar }
    none => best_of(least, cues)
  }
}

test "each gap opens where a plain reading of its choice says" (
  phrases: [Phrase; 5],
  threshold: Percent,
  leeway: Leeway,
  silence: Silence,
) {
  var tune = drawn_tune(phrases, 1 + Sim.below(4))
  for _ in 0..3 { tune.toggle_mark(Sim.below(5)) }
  var timeline = Timeline(900), start = 0
  for gap in 0..6 {
    end = start + Sim.below(125)
    _ = timeline.lay(gap, Span { start: end, end: end + 10 })
    choices: List<Opening> = [:top, :somewhere_new, :somewhere_new, :at(Sim.below(5))]
    timeline.set_opening(gap, choices[Sim.below(4)])
    start = end + 10
  }

  timeline.set_length(start)
  show = Show { tune, timeline, threshold, pace: Pace { bpm: 120, leeway, silence } }
  var previous: Int? = none
  arranged = Arrangement(show)
  for gap, found in arranged.versions {
    least = least_penalties(show, timeline.gap(gap).length())
    wanted = plain_opening(show, timeline.opening(gap), previous, least)
    expect found.map(version => Int(version.bars[0])) == wanted
    expect arranged.best_from_any_bar(gap).map(version => Int(version.bars[0]))
      == best_of(least, List.filled_by(least.size, bar => bar))
    bar = wanted else continue
    expect found.map(version => penalty(show, version)) == least[bar]
    previous = bar
  }
}
