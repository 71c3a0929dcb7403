import test_tabs { BrowserTab, becomes_true, css, open_tab }
import ../helpers/opening_tabs { open_phrase_show }
import ../helpers/steps { enter, start_from }

with test_tabs

// Where each match begins and ends along the ruler of a 40-second show, in tenths of a second.
fn spans(tab: BrowserTab, selector: Str) -> List<(Int, Int)> {
  ruler = tab.bounding_box(css(".ruler"))
  tab.bounding_boxes(css(selector)).map(box => {
    (start, end) = ((box.x - ruler.x) / ruler.width, (box.x + box.width - ruler.x) / ruler.width)
    ((start * 400.0).round().to_int_clamped(-9, 999), (end * 400.0).round().to_int_clamped(-9, 999))
  })
}

test "bars, splices, breaks and flags are drawn at their times" {
  set_time_limit(120s)

  // The first gap has 1, 4, 5, 6, and the second has 1, 2, 3, 2, 3, 4, 5, 6, all as written.
  tab = open_phrase_show(400, [(85, 100), (265, 295)])
  expect spans(tab, "[aria-label='Gap 1'] .block") == [(0, 20), (20, 40), (40, 60), (60, 80)]
  expect spans(tab, ".splice:not(.repeat)") == [(10, 30)]
  expect spans(tab, ".splice.repeat") == [(150, 170)]
  expect spans(tab, ".talk") == [(85, 100), (265, 295)]
  expect spans(tab, ".gap.flagged") == [(295, 400)]
  expect tab.texts(css(".ruler span"))[3] == "0:15" and spans(tab, ".ruler span")[3].0 == 150
}

test "a slowed version's bars are drawn wider" {
  set_time_limit(120s)

  // Ten bars are stretched from 20 s to 20.4 s.
  tab = open_phrase_show(400, [(214, 400)])
  expect spans(tab, ".block:nth-child(10)") == [(184, 204)]
}

fn right(tab: BrowserTab, selector: Str) -> F64 {
  box = tab.bounding_box(css(selector))
  box.x + box.width
}

test "the ruler's last label is shown whole, however near it is to the end of the show" {
  set_time_limit(120s)
  tab = open_tab("/")
  start_from(tab, "Eight blank bars")
  for width in [1_280, 360] {
    tab.resize(width, 800)
    for (length, last) in [("46", "0:45"), ("45.1", "0:45"), ("14:50.1", "14:50")] {
      enter(tab, "Show length", length)
      tab.scroll_by(css("#schedule"), 9_000.0, 0.0)
      expect tab.texts(css(".ruler span")).last() == last

      // Only a show that's too long for the window has to be scrolled.
      if width == 1_280 and last == "0:45" {
        expect not tab.overflows_horizontally(css("#schedule"))
      }

      expect becomes_true(
        5s,
        () => right(tab, ".ruler span:last-of-type") <= right(tab, "#schedule"),
      )
    }
  }
}
