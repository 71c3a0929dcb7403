import test_tabs { BrowserTab, css }
import ../helpers/fake_speaker { FakeSpeaker, listen }
import ../helpers/opening_tabs { open_phrase_show }
import ../helpers/reading_back { saved_melody, saved_show }
import ../state/speaker { Speaker }

with test_tabs, Speaker = FakeSpeaker {}

// Bar 1 starts as "C5 - - - . . . .". The top row is C6, and C5 is row 12.
fn point_at_cell(tab: BrowserTab, step: Int, row: Int) {
  tab.point_at(css("[aria-label='Notes of bar 1']"), F64(step * 26 + 13), F64(row * 13 + 6))
}

fn draw(tab: BrowserTab, row: Int, from: Int, to: Int) {
  point_at_cell(tab, from, row)
  tab.pointer_down()
  point_at_cell(tab, to, row)
  tab.pointer_up()
}

test "a click adds a note and sounds it, and a drag either way holds one" {
  tab = open_phrase_show(125, [])
  draw(tab, 0, 7, 7)
  expect Speaker.queue.calls.size == 1
  draw(tab, 24, 6, 4)
  expect saved_melody(tab, 1) == "C5 - - - C4 - - C6"
  expect tab.texts(css("[aria-label='Notes of bar 1'] .note")) == ["C5", "C4", "C6"]
  held = css("[aria-label='Notes of bar 1'] .note rect[y='312']")
  expect tab.attribute(held, "x") == "105" and tab.attribute(held, "width") == "76"
}

test "dragging a note changes its length, and clicking it takes it out" {
  tab = open_phrase_show(125, [])
  draw(tab, 12, 3, 5)
  expect saved_melody(tab, 1) == "C5 - - - - - . ."
  draw(tab, 12, 5, 1)
  expect saved_melody(tab, 1) == "C5 - . . . . . ."
  draw(tab, 12, 1, 1)
  expect saved_melody(tab, 1) == ". . . . . . . ."
}

test "Escape gives up a note that's being drawn" {
  tab = open_phrase_show(125, [])
  point_at_cell(tab, 5, 3)
  tab.pointer_down()
  tab.press("escape")
  point_at_cell(tab, 7, 3)
  tab.pointer_up()
  expect tab.texts(css("[aria-label='Notes of bar 1'] .note")) == ["C5"] and tab.is_disabled("Undo")
}

test "changing a chord changes which bars are alike" {
  tab = open_phrase_show(125, [])
  tab.type("Chord of bar 3", "A")
  tab.type("Kind of chord in bar 3", "minor")
  expect notation.chord_name(saved_show(tab).tune.bars[2].chord) == "Am"
  expect tab.attribute("Bar 3", "data-tip") == "70% like bar 1"
}

test "the editor turns to the next phrase, and plays it" {
  tab = open_phrase_show(125, [])
  expect tab.is_disabled("Earlier bars")
  tab.click("Later bars")
  expect tab.is_visible("5–6 of 6 bars") and tab.is_disabled("Later bars")
  tab.click("These bars")
  listen(500ms)
  expect tab.texts(css(".tile.sounding b")) == ["5"]
  tab.click("Whole tune")
  expect tab.texts(css(".tile.sounding b")) == ["1"]
}

test "a stroke whose bar is paged away doesn't block the next one" {
  tab = open_phrase_show(125, [])
  point_at_cell(tab, 5, 3)
  tab.pointer_down()
  tab.press_in("Later bars", "enter")
  tab.pointer_up()
  tab.click("Earlier bars")
  expect tab.texts(css("[aria-label='Notes of bar 1'] .note")) == ["C5"]
  draw(tab, 0, 7, 7)
  expect saved_melody(tab, 1) == "C5 - - - . . . C6"
}

test "a finger adds and takes out notes" {
  tab = open_phrase_show(125, [])
  for (x, y) in [(195.0, 6.0), (39.0, 162.0)] {
    tab.finger_down(css("[aria-label='Notes of bar 1']"), x, y)
    tab.finger_up()
  }

  expect saved_melody(tab, 1) == ". . . . . . . C6"
}

test "a note that a finger draws outlasts the next keystroke in the melody's field" {
  tab = open_phrase_show(125, [])
  tab.type("Melody", "D5")
  roll = css("[aria-label='Notes of bar 1']")
  tab.finger_down(roll, 117.0, 6.0)
  tab.finger_move(roll, 195.0, 6.0)
  tab.finger_up()
  tab.press("space")
  expect saved_melody(tab, 1) == "D5 . . . C6 - - -"
}

test "a press on the roll that makes a half-typed entry neither adds a note nor takes one out" {
  tab = open_phrase_show(125, [])
  tab.type("Show length", "20")
  draw(tab, each(12, 0), 3, 5)
  expect saved_melody(tab, 1) == "C5 - - - . . . ." and saved_show(tab).timeline.length == 200
}
