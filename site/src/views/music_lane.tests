import test_tabs { BrowserTab, css }
import ../helpers/opening_tabs { open_show }
import ../helpers/reading_back { bars_in }
import ../helpers/sample_shows { crowded_show, phrase_show }
import ../rules/arrangement { Arrangement }
import ../rules/show { Show }
import ../rules/timeline { Time }

with test_tabs

test "each gap of a crowded show has its own bars or a flag, unless it's empty" {
  tab = open_show(crowded_show())
  expect [1, 2, 5, 6, 7].map(gap => bars_in(tab, gap)) == ["1 4 5 6", "6", "6", "6", "1 4 5 6"]
  expect tab.count(css(".gap")) == 6 and tab.count(css(".gap.flagged")) == 1
  expect tab.is_visible("Gap 4, doesn't fit") and tab.is_visible("1 gap doesn’t fit")
}

// The proofs stop at the arrangement, so this reads the timeline back and compares the two.
fn expect_drawn_as_arranged(tab: BrowserTab, show: Show) {
  arranged = Arrangement(show)
  for index, found in arranged.versions {
    number = index + 1
    flags = tab.count(css(".flagged[aria-label=\"Gap {number}, doesn't fit\"]"))
    expect flags == if arranged.flagged().has(index) { 1 } else { 0 }
    version = found else continue
    expect bars_in(tab, number) == version.bars.map(bar => "{bar + 1}").join(" ")
    expect tab.count(css("[aria-label='Gap {number}'] .splice")) == version.splices().size
  }

  expect tab.texts(css(".transport [role=status]")) == [
    match arranged.flagged().size {
      0 => "Every gap fits"
      1 => "1 gap doesn’t fit"
      count => "{count} gaps don’t fit"
    },
  ]
}

// The phrase show with a one-second break after each of these gaps but the last.
fn show_with_gaps(lengths: [Int]) -> Show {
  var breaks = List<(Time, Time)>(), end = lengths[0]
  for length in lengths[1..] {
    breaks.push((end, end + 10))
    end += 10 + length
  }

  phrase_show(end, breaks)
}

test "the timeline draws what's arranged, for gaps of forty lengths" {
  set_time_limit(120s)
  show = show_with_gaps(List.filled_by(40, i => i * 7))
  expect_drawn_as_arranged(open_show(show), show)
}

test "the timeline draws all of the longest show, and flags the least sliver at its end" {
  set_time_limit(120s)
  show = show_with_gaps([7_729] + List.filled(36, 25) + [1])
  expect show.timeline.length == 9_000
  tab = open_show(show)
  expect_drawn_as_arranged(tab, show)
  expect tab.count(css(".flagged")) == 1

  // Slowing down saves splices, and 372 is the least even number of bars that can last 771.9 s.
  expect tab.count(css("[aria-label='Gap 1'] .block")) == 372
}
