import random
import test_tabs { BrowserTab, css, role }
import ../helpers/fake_speaker { FakeSpeaker, listen }
import ../helpers/opening_tabs { open_by_touch }
import ../helpers/reading_back { clock, saved_breaks }
import ../helpers/timeline_steps { slide_on, touch_on, x_of }
import ../state/speaker { Speaker }

with test_tabs, Speaker = FakeSpeaker {}

fn readings(tab: BrowserTab) -> List<Text> { tab.texts(css(".reading")) }

test "a swipe up from Tempo only scrolls the page" {
  set_time_limit(120s)
  tab = open_by_touch(390)
  tab.tap("Play the show")
  x = tab.bounding_box("Tempo").width * 0.8
  tab.finger_down("Tempo", x, 12.0)
  top = tab.bounding_box("Tempo").y
  tab.finger_move("Tempo", x, -188.0)
  tab.finger_up()
  listen(500ms)
  expect tab.bounding_box("Tempo").y < top - 100.0
  expect readings(tab)[0] == "126 bpm" and tab.value("Tempo") == "126"
  expect tab.is_disabled("Undo") and tab.is_visible("Pause the show")
  tab.reload()
  expect readings(tab)[0] == "126 bpm"
}

test "a sideways drag sets Ring out, and one Undo turns it off" {
  set_time_limit(120s)
  tab = open_by_touch(390)
  tab.finger_down("Ring out", 8.0, 12.0)
  tab.finger_move("Ring out", tab.bounding_box("Ring out").width, 12.0)
  expect readings(tab)[3] == "2.0 s"
  tab.finger_up()
  expect readings(tab)[3] == "2.0 s" and tab.value("Ring out") == "20"
  tab.tap("Undo")
  expect readings(tab)[3] == "Off" and tab.value("Ring out") == "0" and tab.is_disabled("Undo")
}

test "a slider waits for a finger to go sideways, and then follows it anywhere in one step" {
  set_time_limit(120s)
  tab = open_by_touch(390)
  width = tab.bounding_box("Ring out").width
  tab.finger_down("Ring out", width / 2.0, 12.0)
  expect readings(tab)[3] == "Off"
  tab.finger_move("Ring out", width / 2.0 + 20.0, 12.0)
  expect readings(tab)[3] == "1.1 s"
  tab.finger_move("Ring out", width + 10.0, 12.0)
  tab.finger_move("Ring out", width + 10.0, -88.0)
  tab.finger_up()
  expect readings(tab)[3] == "2.0 s"
  tab.tap("Undo")
  expect readings(tab)[3] == "Off" and tab.is_disabled("Undo")
}

test "a swipe up from the ruler moves the playhead, and one from the roll stops the playback" {
  set_time_limit(120s)
  tab = open_by_touch(390)
  x = x_of(tab, 30.0)
  touch_on(tab, :ruler, x)
  slide_on(tab, :ruler, x, up: 200.0)
  tab.finger_up()
  expect (clock(tab) - 300).abs() <= 2

  tab.tap("Play the show")
  expect tab.is_visible("Pause the show")
  roll = role(:img, "Notes of bar 1")

  // This is an empty cell. The roll is 325 of its own units high, which aren't pixels.
  tab.finger_down(roll, 91.0, 240.0)
  tab.finger_move(roll, 91.0, 240.0 - 200.0 * 325.0 / tab.bounding_box(roll).height)
  tab.finger_up()
  listen(50ms)
  expect tab.is_visible("Play the show") and tab.is_disabled("Undo")
  expect tab.value("Melody") == "E5 - G5 E5 - C5 D5 -"
}

// A control is scrolled only as far as the window's bottom edge, so the first makes room for the
// second.
const up_and_down = [-90.0, 65.0]

// The finger lands on the target and wavers. Then it goes `dy` down the screen, at a slant.
fn swipe(tab: BrowserTab, target: Str, x: F64, dy: F64, edit dice: random.Rng) {
  y = tab.bounding_box(target).height / 2.0
  tab.finger_down(target, x, y)
  top = tab.bounding_box(target).y
  tab.finger_move(target, x + F64(dice.between(-10, 10)), y)
  listen(50ms)
  tab.finger_move(target, x, y)
  tab.finger_move(target, x + dy * F64(dice.between(-7, 7)) / 10.0, y + dy)
  tab.finger_up()
  listen(50ms)
  expect (tab.bounding_box(target).y - top) * dy > 0.0
}

test "a swipe up or down from any control that takes a drag scrolls, and changes nothing" {
  set_time_limit(240s)
  tab = open_by_touch(390)
  var dice = random.new(each(1, 2))
  sliders = ["Tempo", "Tempo leeway", "Longest silence", "Ring out", "Roughest join"]
  settings = sliders.map(label => tab.value(label))
  tab.tap("Play the show")

  // These are in a gap, on a break and on its edge.
  for x in [70.0, 147.0, 165.0] {
    for dy in up_and_down { swipe(tab, "Announcer", x, dy, edit dice) }
    expect tab.is_visible("Pause the show") and tab.is_disabled("Undo")
  }

  for label in sliders {
    for dy in up_and_down { swipe(tab, label, F64(dice.between(50, 290)), dy, edit dice) }
    expect tab.is_visible("Pause the show") and tab.is_disabled("Undo")
  }

  // A finger that lands on the piano roll sounds its note, which stops the playback.
  for dy in up_and_down {
    swipe(tab, role(:img, "Notes of bar 1"), 100.0, dy, edit dice)
  }

  expect tab.stored(:unsent, "show") is none and sliders.map(label => tab.value(label)) == settings
}

test "a tap sets a slider in a step of its own, and the keys and the mouse do after a swipe" {
  set_time_limit(120s)
  tab = open_by_touch(390)
  var dice = random.new(1)
  tab.tap("Ring out")
  tab.finger_down("Ring out", tab.bounding_box("Ring out").width - 2.0, 12.0)
  tab.finger_up()
  expect readings(tab)[3] == "2.0 s"
  tab.tap("Undo")
  expect readings(tab)[3] == "1.0 s"

  swipe(tab, "Ring out", 40.0, up_and_down[0], edit dice)
  tab.press_in("Ring out", "right")
  expect readings(tab)[3] == "1.1 s"

  swipe(tab, "Ring out", 40.0, up_and_down[1], edit dice)
  tab.point_at("Ring out", 300.0, 12.0)
  tab.pointer_down()
  expect readings(tab)[3] == "1.8 s"
  tab.point_at("Ring out", 0.0, -60.0)
  tab.pointer_up()
  expect readings(tab)[3] == "Off"
}

test "a finger drags a break by a little or a lot" {
  set_time_limit(120s)
  tab = open_by_touch(390)

  // A second is seven pixels.
  for (from, to, start) in [(147.0, 154.0, 190), (154.0, 84.0, 90)] {
    touch_on(tab, :lane, from)
    slide_on(tab, :lane, to)
    tab.finger_up()
    expect saved_breaks(tab)[0] == (start, start + 60)
  }
}
