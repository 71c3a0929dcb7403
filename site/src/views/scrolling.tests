// What a pointer does on a timeline that scrolls while it's down.
import random
import test_tabs { BrowserTab, becomes_true, css, open_tab, wait }
import ../helpers/fake_speaker { FakeSpeaker, listen }
import ../helpers/opening_tabs { open_by_touch }
import ../helpers/reading_back { clock, saved_breaks }
import ../helpers/steps { enter }
import ../helpers/timeline_steps { point_on, scrolled, slide_on, touch_on }
import ../state/speaker { Speaker }

with test_tabs, Speaker = FakeSpeaker {}

// The Breakfast Programme, playing from this many tenths of a second. A second is seven pixels.
fn play_from(length: Str, tenths: Int) -> BrowserTab {
  tab = open_tab("/")
  tab.resize(1_366, 800)
  enter(tab, "Show length", length)
  tab.type("Playhead", "{tenths}")
  tab.click("Play the show")
  tab
}

test "a click on a break only picks it if the timeline scrolls just then, and a drag goes its length" {
  set_time_limit(120s)
  (pixels, start) = each((1.0, 710), (21.0, 740))
  tab = play_from("5:00", 149)
  point_on(tab, :lane, 521.0)
  tab.pointer_down()
  listen(500ms)
  expect becomes_true(5s, () => scrolled(tab) == 35.0)
  point_on(tab, :lane, 521.0 + pixels)
  tab.pointer_up()
  listen(500ms)
  expect saved_breaks(tab) == [(180, 240), (start, start + 70), (1_040, 1_105)]
  expect tab.attribute("Break 2", "aria-pressed") == "true"
  expect tab.is_visible("Pause the show") == (start == 710)
}

type Scroll = still | playback | wheel

// Gives the breaks after a drag that begins at `x` with the timeline at its start, and undoes it.
fn breaks_after(tab: BrowserTab, x: F64, pixels: F64, scroll: Scroll) -> List<(Int, Int)> {
  tab.type("Playhead", "149")
  if not tab.is_visible("Pause the show") { tab.click("Play the show") }
  expect becomes_true(5s, () => scrolled(tab) == 0.0)
  before = saved_breaks(tab)
  point_on(tab, :lane, x)
  tab.pointer_down()
  if scroll == :playback { listen(500ms) }
  if scroll == :wheel { tab.scroll_by(css("#schedule"), 90.0, 0.0) }
  expect becomes_true(5s, () => (scrolled(tab) >= 35.0) == (scroll != :still))
  point_on(tab, :lane, x + pixels)
  tab.pointer_up()
  listen(50ms)
  after = saved_breaks(tab)
  if after != before { tab.click("Undo") }
  after
}

test "a press on the lane does the same, whatever scrolls the timeline while it's down" {
  set_time_limit(240s)
  tab = play_from("5:00", 0)
  var dice = random.new(1)

  // These are in a gap, on Break 2, and on each of its edges.
  for x in [350.0, 521.0, 500.0, 543.0] {
    slip = F64(dice.between(-3, 3))
    expect breaks_after(tab, x, slip, :playback) == breaks_after(tab, x, slip, :still)
    for pixels in [F64(dice.between(-30, -8)), F64(dice.between(8, 30))] {
      wanted = breaks_after(tab, x, pixels, :still)
      expect wanted != saved_breaks(tab)
      expect breaks_after(tab, x, pixels, :playback) == wanted
      expect breaks_after(tab, x, pixels, :wheel) == wanted
    }
  }
}

fn is_playhead_in_view(tab: BrowserTab) -> Bool {
  tab.bounding_box(css(".playhead")).overlaps(tab.bounding_box(css("#schedule")))
}

test "a playhead that's dragged while the show plays goes on from there, and is followed again" {
  set_time_limit(120s)
  tab = play_from("15:00", 0)
  point_on(tab, :ruler, 700.0)
  tab.pointer_down()
  for step in 1..=21 {
    wait(25ms)
    point_on(tab, :ruler, 700.0 + F64(step))
  }

  tab.pointer_up()
  expect (clock(tab) - 1_030).abs() <= 1
  expect becomes_true(5s, () => scrolled(tab) == 630.0)
  listen(10s)
  expect clock(tab) >= 1_129 and is_playhead_in_view(tab)
  expect becomes_true(5s, () => scrolled(tab) >= 700.0)
}

test "a playhead that a finger drags while the show plays goes on from there" {
  set_time_limit(120s)
  tab = open_by_touch(390)
  tab.tap("Play the show")
  touch_on(tab, :ruler, 210.0)
  for x in [228.0, 237.0, 245.0] {
    wait(25ms)
    slide_on(tab, :ruler, x)
  }

  tab.finger_up()
  expect (clock(tab) - 350).abs() <= 1 and tab.is_visible("Pause the show")
  listen(500ms)
  expect becomes_true(5s, () => scrolled(tab) >= 175.0)
}

test "the playhead goes just as far as the pointer, wherever it's taken and however long it's held" {
  set_time_limit(240s)
  tab = play_from("15:00", 0)
  var dice = random.new(1)
  for _ in 0..6 {
    (x, pixels) = (F64(dice.between(200, 900)), dice.between(-20, 20) * 7)
    point_on(tab, :ruler, x)
    tab.type("Playhead", "{dice.between(500, 7_000)}")
    tab.pointer_down()
    pressed = clock(tab)
    listen(Duration.from_ms(dice.between(0, 6_000)))

    // Until the pointer moves, the show plays on from the press.
    wanted = if pixels == 0 { clock(tab) } else { pressed + pixels * 10 / 7 }
    for step in 1..=7 { point_on(tab, :ruler, x + F64(pixels * step / 7)) }
    tab.pointer_up()
    expect (clock(tab) - wanted).abs() <= 1 and tab.is_visible("Pause the show")
    expect becomes_true(5s, () => is_playhead_in_view(tab))
  }
}
