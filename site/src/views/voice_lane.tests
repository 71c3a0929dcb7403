import test_tabs { BrowserTab, css, open_tab }
import ../helpers/opening_tabs { open_phrase_show }
import ../helpers/reading_back { bars_in, saved_breaks }
import ../helpers/timeline_steps { point_at_time }

with test_tabs

// The show lasts 30 seconds, and has a break from 12.5 to 17.5.
fn open() -> BrowserTab { open_phrase_show(300, [(125, 175)]) }

fn drag_from(tab: BrowserTab, from: F64, to: F64) {
  point_at_time(tab, from)
  tab.pointer_down()
  point_at_time(tab, to)
}

test "the music is refitted while a break is dragged, and the drag is undone in one step" {
  tab = open()
  drag_from(tab, 15.0, 13.0)
  point_at_time(tab, 11.0)
  expect bars_in(tab, 1) == "1 4 5 6" and bars_in(tab, 2) == "1 2 3 2 3 4 5 6"
  tab.pointer_up()
  expect saved_breaks(tab) == [(85, 135)]
  tab.click("Undo")
  expect saved_breaks(tab) == [(125, 175)] and tab.is_disabled("Undo")
}

test "a break is trimmed by its edges" {
  tab = open()
  drag_from(tab, 12.6, 10.6)
  tab.pointer_up()
  drag_from(tab, 17.4, 20.4)
  tab.pointer_up()
  expect saved_breaks(tab) == [(105, 205)]
}

test "a drag either way lays a break that stops at its neighbor, and a click lays four seconds" {
  tab = open()
  drag_from(tab, 22.0, 14.0)
  tab.pointer_up()
  drag_from(tab, 3.0, 3.0)
  tab.pointer_up()
  expect saved_breaks(tab) == [(30, 70), (125, 175), (175, 220)]
}

test "a click with a shaky hand picks a break without moving it" {
  tab = open()
  drag_from(tab, 15.0, 15.07)
  tab.pointer_up()
  expect tab.attribute("Break 1", "aria-pressed") == "true" and tab.is_disabled("Undo")
}

test "Escape gives up a drag, and Delete is ignored during one" {
  tab = open()
  drag_from(tab, 15.0, 11.0)
  tab.press("delete")
  tab.press("escape")
  point_at_time(tab, 9.0)
  tab.pointer_up()
  expect saved_breaks(tab) == [(125, 175)] and bars_in(tab, 1) == "1 2 3 4 5 6"
}

test "an undo that takes away the break that's held ends the drag" {
  tab = open()
  drag_from(tab, 22.0, 26.0)
  tab.pointer_up()
  drag_from(tab, 24.0, 25.0)
  tab.press("ctrl+z")
  point_at_time(tab, 26.0)
  tab.pointer_up()
  expect saved_breaks(tab) == [(125, 175)]
}

test "the keys move and delete a break" {
  tab = open()
  tab.press_in("Break 1", "right")
  tab.press_in("Break 1", "shift+left")
  expect saved_breaks(tab) == [(116, 166)]
  tab.press_in("Break 1", "delete")
  expect tab.is_visible("Drag here to give the announcer a turn.")
}

test "Ctrl and an arrow leave a break alone, and Backspace deletes it" {
  tab = open_tab("/")
  tab.press_in("Break 2", "ctrl+right")
  expect tab.is_disabled("Undo")
  tab.press("backspace")
  expect saved_breaks(tab) == [(180, 240), (1_040, 1_105)]
  expect tab.is_visible("80.0 s, from 0:24.0 to 1:44.0")
  tab.press("ctrl+z")
  expect saved_breaks(tab) == [(180, 240), (710, 780), (1_040, 1_105)]
  tab.press("ctrl+shift+z")
  expect saved_breaks(tab) == [(180, 240), (1_040, 1_105)]
}

test "a new break goes in the middle of the chosen gap, until there's no room" {
  tab = open_phrase_show(100, [(20, 40)])
  tab.click(css(".gap[aria-label^='Gap 2']"))
  for _ in 0..5 { tab.click("Add a break") }
  expect saved_breaks(tab) == [(0, 20), (20, 40), (40, 50), (50, 90), (90, 100)]
  expect tab.is_visible("There’s no room for another break. Make the show longer first.")
}

test "a new break goes where the music fits on both sides of it" {
  // Four bars fill from 7.9 to 9.3 s, and six from 11.8 to 13.5 s, so the middle wouldn't do.
  tab = open_phrase_show(255, [])
  tab.click("Add a break")
  expect saved_breaks(tab) == [(93, 133)] and tab.is_visible("Every gap fits")
}
