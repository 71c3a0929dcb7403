// Thirty seconds, with breaks from 5 to 10 and from 20 to 24.
fn two_breaks() -> Timeline {
  var timeline = Timeline(300)
  _ = timeline.lay(0, Span { start: 200, end: 240 })
  _ = timeline.lay(0, Span { start: 50, end: 100 })
  timeline
}

fn times(timeline: Timeline) -> List<(Int, Int)> {
  timeline.breaks.map(talk => (Int(talk.start), Int(talk.end)))
}

test "the gaps are what the breaks leave" {
  timeline = two_breaks()
  expect timeline.gap(0) == Span { start: 0, end: 50 }
  expect timeline.gap(1) == Span { start: 100, end: 200 }
  expect timeline.gap(2) == Span { start: 240, end: 300 }
  expect timeline.gap_at(49) == 0 and timeline.gap_at(100) == 1
  expect timeline.gap_at(50) is none and timeline.gap_at(300) is none
}

test "a new break is trimmed to its gap, and lasts at least a second" {
  var timeline = two_breaks()
  expect timeline.lay(1, Span { start: 150, end: 280 })
  expect timeline.lay(0, Span { start: 48, end: 48 })
  expect times(timeline) == [(40, 50), (50, 100), (150, 200), (200, 240)]
  expect not timeline.lay(1, Span { start: 50, end: 60 })
}

test "a break stops at its neighbors and at the ends of the show" {
  var timeline = two_breaks()
  timeline.slide(0, 190)
  timeline.slide(1, 999)
  expect times(timeline) == [(150, 200), (260, 300)]
  timeline.set_start(0, -5)
  timeline.set_end(0, 280)
  timeline.set_start(1, 299)
  expect times(timeline) == [(0, 260), (290, 300)]
  timeline.set_length(100)
  expect timeline.length == 300
}

test "resizing a gap moves all that comes after it" {
  var timeline = two_breaks()
  timeline.resize_gap(1, 125)
  expect times(timeline) == [(50, 100), (225, 265)] and timeline.length == 325
  expect timeline.can_resize_gap(0, 8_725) and not timeline.can_resize_gap(0, 8_726)
}

fn openings(timeline: Timeline) -> List<Opening> {
  List.filled_by(timeline.breaks.size + 1, gap => timeline.opening(gap))
}

test "a choice stays with its gap through moves, trims and resizes, and while it's empty" {
  var timeline = two_breaks()
  for gap in 0..3 { timeline.set_opening(gap, :at(gap)) }
  timeline.slide(0, 0)
  timeline.set_start(1, 0)
  timeline.set_length(0)
  expect times(timeline) == [(0, 50), (50, 240)] and timeline.length == 240
  timeline.set_end(1, 200)
  timeline.resize_gap(1, 70)
  expect openings(timeline) == [:at(0), :at(1), :at(2)]
}

test "the earlier part keeps the choice when a gap is split, or when two are merged" {
  var timeline = two_breaks()
  for gap in 0..3 { timeline.set_opening(gap, :at(gap)) }
  _ = timeline.lay(1, Span { start: 140, end: 160 })
  expect openings(timeline) == [:at(0), :at(1), :top, :at(2)]
  timeline.remove(0)
  expect openings(timeline) == [:at(0), :top, :at(2)]
  timeline.remove(1)
  expect openings(timeline) == [:at(0), :top]
}
