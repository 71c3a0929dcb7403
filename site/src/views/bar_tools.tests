import test_tabs { css, open_tab }
import ../helpers/opening_tabs { open_phrase_show }
import ../helpers/reading_back { bars_in, cues_in, saved_melody }
import ../helpers/steps { use_bar_tool }

with test_tabs

test "a melody is typed, and undone in one step" {
  tab = open_phrase_show(125, [])
  tab.click("Bar 2")
  expect tab.value("Melody") == ". . . . C5 - - -"
  tab.type("Melody", "e5 - g5")
  tab.click("Bar 1")
  expect saved_melody(tab, 2) == "E5 - G5 . . . . ." and tab.value("Melody") == "C5 - - - . . . ."
  tab.click("Undo")
  expect saved_melody(tab, 2) == ". . . . C5 - - -"
}

test "a mistake in a melody is explained, and what came before it is kept" {
  tab = open_phrase_show(125, [])
  tab.type("Melody", "D5 A9")
  expect tab.is_visible("A9 is out of range. Notes go from C4 to C6.")
  tab.focus("Copy")
  expect tab.value("Melody") == "D5 . . . . . . ."
}

test "typing a melody or clearing it keeps the bar's chord" {
  tab = open_phrase_show(125, [])
  tab.click("Bar 2")
  tab.type("Melody", "D5")
  expect tab.has_text("Bar 2", "F#")
  tab.click("Clear")
  expect tab.has_text("Bar 2", "F#")
}

test "versions finish with the ending wherever it's marked" {
  tab = open_phrase_show(65, [])
  expect tab.is_visible("1 gap doesn’t fit")
  tab.click("Bar 4")
  tab.click("Start the ending here")
  expect bars_in(tab, 1) == "4 5 6" and tab.texts(css(".tile.ending b")) == ["4", "5", "6"]
}

test "a bar is added, pasted over, cleared and deleted" {
  tab = open_phrase_show(125, [])
  expect tab.is_disabled("Paste")
  tab.click("Copy")
  tab.click("Add a bar")
  expect saved_melody(tab, 2) == ". . . . . . . ." and tab.count(css(".tile")) == 7
  tab.click("Paste")
  expect saved_melody(tab, 2) == "C5 - - - . . . ."
  tab.click("Clear")
  expect saved_melody(tab, 2) == ". . . . . . . ."
  tab.click("Delete bar")
  expect saved_melody(tab, 2) == ". . . . C5 - - -" and tab.count(css(".tile")) == 6
}

test "a forbidden join stays with its bars when one is added between them" {
  tab = open_phrase_show(85, [])
  tab.click("Forbid 1 → 4")
  tab.click("Bar 2")
  tab.click("Add a bar")
  expect tab.attribute(css(".arc.forbidden"), "data-join") == "1 → 5"
}

test "a join stays forbidden through every other edit of the tune, and a reload" {
  tab = open_phrase_show(85, [])
  tab.click("Forbid 1 → 4")
  tab.click("Bar 2")
  edits = [
    ("Copy", "1 → 4"), ("Clear", "1 → 4"), ("Paste", "1 → 4"), ("Delete bar", "1 → 3"),
    ("Undo", "1 → 4"), ("Repeat these bars", "1 → 4"), ("Start the ending here", "1 → 4"),
  ]

  for (button, join) in edits {
    tab.click(button)
    expect tab.attribute(css(".arc.forbidden"), "data-join") == join
  }

  tab.reload()
  expect tab.attribute(css(".arc.forbidden"), "data-join") == "1 → 4"
}

test "repeating the last phrase doesn't lengthen the ending" {
  tab = open_phrase_show(125, [])
  tab.click("Bar 6")
  tab.click("Repeat these bars")
  expect tab.texts(css(".tile span")) == ["C", "F#", "C", "F#", "D", "Ab", "D", "end"]
}

test "a tune grows to 32 bars and no further" {
  tab = open_phrase_show(125, [])
  for _ in 0..6 { tab.click("Repeat these bars") }
  expect tab.count(css(".tile")) == 30 and tab.is_disabled("Repeat these bars")
  for _ in 0..2 { tab.click("Add a bar") }
  expect tab.is_disabled("Add a bar") and tab.is_visible("A tune has at most 32 bars.")
}

test "a tune shrinks to one bar and no further" {
  tab = open_phrase_show(25, [])
  tab.click("Bar 6")
  for _ in 0..5 { tab.click("Delete bar") }
  expect tab.is_disabled("Delete bar") and bars_in(tab, 1) == "1"
}

test "a cue is marked and unmarked by keyboard, undone, and kept over a reload" {
  tab = open_tab("/")
  expect cues_in(tab) == "1 5 9 13 17" and tab.attribute("Bar 5", "aria-description") == "Cue"
  tab.press_in("Bar 3", "enter")
  tab.press_in("Mark as a cue", "enter")
  expect cues_in(tab) == "1 3 5 9 13 17"
  expect tab.is_focused("Unmark the cue")
  use_bar_tool(tab, 9, "Unmark the cue")
  expect cues_in(tab) == "1 3 5 13 17" and tab.is_visible("Mark as a cue")
  tab.click("Undo")
  tab.reload()
  expect cues_in(tab) == "1 3 5 9 13 17"
}

test "bar 1 is always a cue, and no bar of the ending can be made one" {
  tab = open_tab("/")
  expect tab.is_disabled("Always a cue")
  for (bar, is_fixed) in [(2, false), (19, false), (20, true), (21, true)] {
    tab.click("Bar {bar}")
    expect tab.is_disabled("Mark as a cue") == is_fixed
  }

  use_bar_tool(tab, 1, "Delete bar")
  expect cues_in(tab) == "1 4 8 12 16"
}

test "a mark stays with its bar when that's rewritten, and no copy gets it" {
  tab = open_tab("/")
  use_bar_tool(tab, 5, "Copy")
  tab.click("Clear")
  use_bar_tool(tab, 6, "Paste")
  use_bar_tool(tab, 2, "Copy")
  use_bar_tool(tab, 9, "Paste")
  expect cues_in(tab) == "1 5 9 13 17"
  tab.click("Repeat these bars")
  expect cues_in(tab) == "1 5 9 17 21"

  // This phrase reaches the ending, so its copy goes before it.
  use_bar_tool(tab, 21, "Repeat these bars")
  expect cues_in(tab) == "1 5 9 17 25"
}

test "a mark that the ending covers is shown as unused, and is a cue again when it's uncovered" {
  tab = open_tab("/")
  use_bar_tool(tab, 13, "Start the ending here")
  expect cues_in(tab) == "1 5 9" and tab.texts(css(".tile.unused-cue b")) == ["13", "17"]
  use_bar_tool(tab, 20, "Start the ending here")
  expect cues_in(tab) == "1 5 9 13 17" and tab.count(css(".unused-cue")) == 0
}
