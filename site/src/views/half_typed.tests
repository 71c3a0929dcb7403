import test_tabs { BrowserTab, wait }
import ../helpers/opening_tabs { open_by_touch, open_first_break, open_phrase_show, store_show }
import ../helpers/reading_back { saved_breaks, saved_show }
import ../helpers/sample_shows { phrase_show }
import ../helpers/steps { enter }
import ../helpers/timeline_steps { point_at_time, slide_on, touch_on, x_of }

with test_tabs

test "a time that's half typed goes to its own break when another is picked" {
  tab = open_first_break()
  tab.type("Lasts", "2")
  tab.click("Break 2")
  expect saved_breaks(tab) == [(125, 145), (300, 320)] and tab.value("Starts at") == "0:30.0"
}

test "a length that's half typed is kept when the lane is pressed before its break" {
  tab = open_first_break()
  tab.type("Lasts", "6")
  point_at_time(tab, 3.0)
  tab.pointer_down()
  tab.pointer_up()
  expect saved_breaks(tab) == [(125, 185), (300, 320)]
}

test "a script that's typed while a break is being laid doesn't replace another's" {
  tab = open_first_break()
  tab.type("What the announcer says", "Hello")
  point_at_time(tab, 3.0)
  tab.pointer_down()
  point_at_time(tab, 6.0)
  tab.type("What the announcer says", "First")
  tab.pointer_up()
  expect saved_show(tab).timeline.breaks.map(talk => talk.words) == ["First", "Hello", ""]
}

const entries: List<(Text, Text)> = [
  ("Starts at", "9"),
  ("Lasts", "6"),
  ("What the announcer says", "Hi"),
]

test "a press anywhere on the lane makes a half-typed entry just as Enter does" {
  set_time_limit(180s)
  (field, text) = each(entries[0], entries[1])
  tab = open_first_break()
  enter(tab, field, text)
  wanted = saved_show(tab)
  tab.click("Undo")

  // These are in each gap and each break.
  for seconds in [3.0, 15.0, 25.0, 31.0, 36.0] {
    tab.press_in("Break 1", "enter")
    tab.type(field, text)
    point_at_time(tab, seconds)
    tab.pointer_down()
    tab.pointer_up()
    expect saved_show(tab) == wanted
    tab.click("Undo")
  }
}

fn tap_lane(tab: BrowserTab, seconds: F64) {
  touch_on(tab, :lane, x_of(tab, seconds))
  tab.finger_up()
}

test "by touch, a length that's half typed doesn't go to a break that's laid before its own" {
  set_time_limit(120s)
  tab = open_by_touch(390)
  tap_lane(tab, 10.0)
  tab.type("Lasts", "6")
  tap_lane(tab, 1.0)
  expect saved_breaks(tab) == [(100, 160), (180, 240), (710, 780), (1_040, 1_105)]
}

test "by touch, a time that's half typed goes to its own break when another is picked" {
  set_time_limit(120s)
  (field, first) = each(("Lasts", (180, 270)), ("Starts at", (90, 150)))
  tab = open_by_touch(800)
  tab.tap("Break 1")
  tab.type(field, "9")
  tab.tap("Break 2")
  expect tab.is_enabled("Undo") and saved_breaks(tab) == [first, (710, 780), (1_040, 1_105)]
  expect tab.attribute("Break 2", "aria-pressed") == "true" and tab.value("Starts at") == "1:11.0"
}

test "a finger's tap or drag anywhere on the lane makes a half-typed entry just as Enter does" {
  set_time_limit(240s)
  (field, text) = each(entries[0], entries[1])

  // Both last as long as a new one, so nothing under Lasts would show that it's another break.
  tab = open_phrase_show(400, [(125, 165), (300, 340)])
  tab.press_in("Break 1", "enter")
  enter(tab, field, text)
  wanted = saved_show(tab)

  // These are in each gap and each break, and on an edge.
  for seconds in [3.0, 15.0, 16.4, 25.0, 32.0, 36.0] {
    x = x_of(tab, seconds)
    for pixels in [0.0, 8.0, 60.0] {
      tab.click("Undo")
      tab.press_in("Break 1", "enter")
      tab.type(field, text)
      touch_on(tab, :lane, x)
      if pixels > 0.0 { slide_on(tab, :lane, x + pixels) }
      tab.finger_up()
      expect saved_show(tab) == wanted
    }
  }
}

test "a swipe that starts on the lane leaves a time half typed" {
  set_time_limit(120s)
  tab = open_by_touch(390)
  tab.tap("Break 1")
  tab.type("Starts at", "1")
  touch_on(tab, :lane, 70.0)
  slide_on(tab, :lane, 90.0, up: 70.0)
  tab.finger_up()
  expect tab.is_disabled("Undo") and tab.is_focused("Starts at") and tab.value("Starts at") == "1"
}

test "a length that's half typed doesn't go to a break that takes its own break's number" {
  tab = open_first_break()
  tab.type("Lasts", "6")
  store_show(tab, phrase_show(400, [(20, 70), (125, 175), (300, 320)]))
  wait(1s)
  tab.press("enter")
  expect saved_breaks(tab)[0] == (20, 70)
}

test "an entry that's made during a drag does what it would have done after it" {
  set_time_limit(180s)
  (field, text) = each(entries)
  tab = open_first_break()

  // These lay a break in each gap, slide one, and trim one at each end.
  for from in [3.0, 25.0, 36.0, 15.0, 12.6, 31.9] {
    shows = [true, false].map(is_let_go_first => {
      point_at_time(tab, from)
      tab.pointer_down()
      point_at_time(tab, from + 2.0)
      if is_let_go_first { tab.pointer_up() }
      enter(tab, field, text)
      if not is_let_go_first { tab.pointer_up() }
      show = saved_show(tab)
      while not tab.is_disabled("Undo") { tab.click("Undo") }
      show
    })

    expect shows[1] == shows[0]
  }
}
