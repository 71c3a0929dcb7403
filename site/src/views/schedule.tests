import test_tabs { BrowserTab, css }
import ../helpers { open_phrase_show }

with test_tabs

// Where each match begins and ends along the ruler of a 40-second show, in tenths of a second.
fn spans(tab: BrowserTab, selector: Str) -> List<(Int, Int)> {
  ruler = tab.bounding_box(css(".ruler"))
  tab.bounding_boxes(css(selector)).map(box => {
    (start, end) = ((box.x - ruler.x) / ruler.width, (box.x + box.width - ruler.x) / ruler.width)
    ((start * 400.0).round().to_int_clamped(-9, 999), (end * 400.0).round().to_int_clamped(-9, 999))
  })
}

test "bars, splices, breaks and flags are drawn at their times" {
  set_time_limit(120s)

  // The first gap has 1, 4, 5, 6, and the second has 1, 2, 3, 2, 3, 4, 5, 6, all as written.
  tab = open_phrase_show(400, [(85, 100), (265, 295)])
  expect spans(tab, "[aria-label='Gap 1'] .block") == [(0, 20), (20, 40), (40, 60), (60, 80)]
  expect spans(tab, ".splice:not(.repeat)") == [(10, 30)]
  expect spans(tab, ".splice.repeat") == [(150, 170)]
  expect spans(tab, ".talk") == [(85, 100), (265, 295)]
  expect spans(tab, ".gap.flagged") == [(295, 400)]
  expect tab.texts(css(".ruler span"))[3] == "0:15" and spans(tab, ".ruler span")[3].0 == 150
}

test "a slowed version's bars are drawn wider" {
  set_time_limit(120s)

  // Ten bars are stretched from 20 s to 20.4 s.
  tab = open_phrase_show(400, [(214, 400)])
  expect spans(tab, ".block:nth-child(10)") == [(184, 204)]
}
