// What a pointer does on a timeline that scrolls while it's down.
import test_tabs { BrowserTab, becomes_true, css, open_tab }
import ../helpers { FakeSpeaker, enter, listen, saved_breaks }
import ../state/speaker { Speaker }

with test_tabs, Speaker = FakeSpeaker {}

// The Breakfast Programme, playing from this many tenths of a second. A second is seven pixels.
fn play_from(length: Str, tenths: Int) -> BrowserTab {
  tab = open_tab("/")
  tab.resize(1_366, 800)
  enter(tab, "Show length", length)
  tab.type("Playhead", "{tenths}")
  tab.click("Play the show")
  tab
}

// How far the timeline has been scrolled.
fn scrolled(tab: BrowserTab) -> F64 {
  tab.bounding_box(css("#schedule")).x + 3.0 - tab.bounding_box(css(".lanes")).x
}

// These are pixels from the timeline's start as it would be if it weren't scrolled, so the same
// ones always give the same place in the window.
fn point_at_lane(tab: BrowserTab, x: F64) { tab.point_at(css("#schedule"), x + 3.0, 125.0) }

test "a click on a break only picks it if the timeline scrolls just then, and a drag goes its length" {
  set_time_limit(120s)
  (pixels, start) = each((1.0, 710), (21.0, 740))
  tab = play_from("5:00", 149)
  point_at_lane(tab, 521.0)
  tab.pointer_down()
  listen(500ms)
  expect becomes_true(5s, () => scrolled(tab) == 35.0)
  point_at_lane(tab, 521.0 + pixels)
  tab.pointer_up()
  listen(500ms)
  expect saved_breaks(tab) == [(180, 240), (start, start + 70), (1_040, 1_105)]
  expect tab.attribute("Break 2", "aria-pressed") == "true"
  expect tab.is_visible("Pause the show") == (start == 710)
}
