import json
import test_tabs { css, open_tab, wait }
import ../helpers/opening_tabs { open_by_touch, open_phrase_show }
import ../helpers/reading_back { bars_in, cues_in, music_in, opening_of, saved_show }
import ../helpers/steps { choose_opening, enter, pick_gap, use_bar_tool }

with test_tabs

test "a gap's panel gives its bars, its tempo, its silence and its splices" {
  // Four bars take 8 s, and are hurried into 7.8 s. Ten take 20 s, and are stretched to 20.5 s.
  tab = open_phrase_show(450, [(80, 100), (225, 235)])
  expect tab.is_visible("8.0 s, from 0:00.0 to 0:08.0")
  expect tab.texts(css(".facts dd"))
    == ["4 bars: 1, 4–6", "123.08 bpm, 2.6% faster", "0.2 s before the announcer"]
  expect tab.texts(css(".splices .join-name")) == ["1 → 4"]
  expect tab.texts(css(".splices .effect")) == ["Skips 2 bars"]

  tab.click("Gap 2")
  expect tab.texts(css(".facts dd"))
    == ["6 bars: 1–6", "120 bpm, as written", "0.5 s before the announcer"]
  expect tab.is_visible("It fits with no splices.")

  tab.click("Gap 3")
  expect tab.texts(css(".facts dd"))
    == ["10 bars: 1–3, 2–3, 2–6", "117.07 bpm, 2.4% slower", "1.0 s before the show ends"]
  expect tab.texts(css(".splices .effect")) == ["Repeats 2 bars, 2 times"]
}

test "forbidding the only join that works flags the gap, and a remedy mends it" {
  tab = open_phrase_show(225, [(80, 100)])
  expect tab.is_visible("Every gap fits")
  tab.click(css(".splices button", text: "Forbid"))
  expect tab.is_visible("Gap 1, doesn't fit") and tab.is_visible("1 gap doesn’t fit")
  expect tab.texts(css(".remedies button"))
    == ["Make it 5.0 s shorter", "Make it 3.8 s longer", "Open at bar 3"]

  tab.click("Make it 3.8 s longer")
  expect bars_in(tab, 1) == "1 2 3 4 5 6" and bars_in(tab, 2) == "1 2 3 4 5 6"
  expect tab.is_visible("Every gap fits")
}

test "the warning leads to each flagged gap in turn, and a sliver can be closed" {
  tab = open_phrase_show(160, [(25, 40), (45, 60)])
  tab.click("2 gaps don’t fit")
  expect tab.texts(css(".gap-panel h2")) == ["Gap 2"]
  tab.click("2 gaps don’t fit")
  expect tab.texts(css(".gap-panel h2")) == ["Gap 3"]
  tab.click("2 gaps don’t fit")
  tab.click("Close the gap")
  expect tab.count(css(".gap")) == 2 and tab.is_visible("1 gap doesn’t fit")
}

test "a gap that no version from the top fits opens at a cue, while there's one that will do" {
  tab = open_tab("/")
  enter(tab, "Show length", "1:58.7")
  expect music_in(tab, 4) == "13, 15, 20–21 at 126 bpm"
  if each(true, false) {
    use_bar_tool(tab, 13, "Unmark the cue")
  } else {
    tab.click("Forbid 13 → 15")
  }

  expect tab.is_visible("Gap 4, doesn't fit")
  tab.click("Open at bar 18")
  expect music_in(tab, 4) == "18–21 at 126 bpm" and tab.value("Opening") == "At bar 18"
}

test "a show from an older save has no cues to fall back on" {
  tab = open_tab("/")
  enter(tab, "Show length", "1:58.7")
  older = json.encode(saved_show(tab))
    .replace(`,"marks":[4,8,12,16]`, "")
    .replace(`,"next_opening":"top"`, "")
    .replace(`,"first_opening":"top"`, "")
  expect not older.contains("marks") and not older.contains("opening")
  tab.store(:unsent, "show", older)
  tab.reload()
  expect cues_in(tab) == "1" and tab.is_visible("Gap 4, doesn't fit")
  expect opening_of(tab, 4) == "From the top" and bars_in(tab, 1) == "1 2 3 4 5 18 19 20 21"
}

test "a flagged gap offers lengths that a cue would fit, and a bar that fits it as it is" {
  tab = open_tab("/")
  enter(tab, "Show length", "1:56.8")
  pick_gap(tab, 4)
  expect tab.texts(css(".remedies button"))
    == ["Make it 1.4 s shorter", "Make it 1.3 s longer", "Open at bar 19"]
  tab.press_in("Open at bar 19", "enter")
  expect tab.is_focused(css(".gap-panel")) and music_in(tab, 4) == "19–21 at 126 bpm"
  tab.reload()
  expect music_in(tab, 4) == "19–21 at 126 bpm"
}

test "a gap that's set to a bar is flagged although the ending alone would fit" {
  tab = open_tab("/")
  choose_opening(tab, 4, "At bar 9")
  expect tab.texts(css(".remedies button"))
    == ["Close the gap", "Make it 8.6 s longer", "Open at bar 20"]

  // The choice is still there to see, and to change, while the gap is empty.
  tab.click("Close the gap")
  expect tab.is_visible("Every gap fits") and tab.value("Opening") == "At bar 9"
  enter(tab, "Show length", "2:03.6")
  expect bars_in(tab, 4).starts_with("9 ")
}

test "a choice is made and undone by keyboard, and keeps the focus" {
  tab = open_tab("/")
  tab.press_in("Gap 2", "enter")
  tab.press_in("Opening", "down")
  expect tab.is_focused("Opening") and tab.texts(css(".choice")) == ["new"]
  tab.press("ctrl+z")
  expect tab.value("Opening") == "From the top" and tab.count(css(".choice")) == 0
}

test "a cue and a choice can be set on a phone" {
  tab = open_by_touch(360, height: 740)
  tab.tap("Bar 3")

  // The test scrolls in no time, so without this its next tap would be taken for a double press.
  wait(1s)
  tab.tap("Mark as a cue")
  tab.tap("Gap 4")
  tab.type("Opening", "At bar 9")
  expect not tab.overflows_horizontally(css("html"))
  tab.tap("Open at bar 20")
  expect cues_in(tab) == "1 3 5 9 13 17" and tab.texts(css(".choice")) == ["at 20"]
}

test "a gap plays from the top although a cue would be smoother, until it's set to somewhere new" {
  tab = open_tab("/")
  expect [1, 2, 3, 4].map(gap => music_in(tab, gap)) == [
    "1–5, 18–21 at 126 bpm",
    "1–4, 1–21 at 128.21 bpm",
    "1–4, 1–5, 18–21 at 124.80 bpm",
    "20–21 at 126 bpm",
  ]

  enter(tab, "Show length", "2:00.5")
  expect music_in(tab, 4) == "1–2, 19–21 at 126 bpm" and tab.value("Opening") == "From the top"
  tab.type("Opening", "Somewhere new")
  expect music_in(tab, 4) == "17–21 at 126 bpm"
}

test "gaps that are set to somewhere new each open away from the one before" {
  tab = open_tab("/")
  for gap in 1..=4 { choose_opening(tab, gap, "Somewhere new") }
  expect tab.texts(css(".gap .block:first-child")) == ["1", "9", "5", "20"]
  expect music_in(tab, 3) == "5–15, 20–21 at 124.80 bpm"
  choose_opening(tab, 2, "From the top")
  expect music_in(tab, 3) == "9–21 at 124.80 bpm"
}

test "the timeline tags each gap that isn't on the default, even if it's flagged" {
  tab = open_tab("/")
  expect tab.count(css(".choice")) == 0 and tab.attribute("Gap 2", "aria-description") is none
  choose_opening(tab, 2, "Somewhere new")
  choose_opening(tab, 4, "At bar 9")
  tab.reload()
  expect tab.texts(css(".choice")) == ["new", "at 9"]
    and tab.texts(css(".flagged .choice")) == ["at 9"]
  expect tab.attribute("Gap 2", "aria-description") == "Somewhere new"
}

test "a choice stays with its gap as breaks are laid and deleted" {
  tab = open_tab("/")
  choose_opening(tab, 3, "At bar 9")
  expect music_in(tab, 3) == "9–21 at 124.80 bpm"
  tab.click("Add a break")
  expect opening_of(tab, 3) == "At bar 9" and opening_of(tab, 4) == "From the top"
  tab.press_in("Break 3", "delete")
  tab.press_in("Break 1", "delete")
  expect opening_of(tab, 2) == "At bar 9" and music_in(tab, 2) == "9–21 at 124.80 bpm"
}

test "a choice and the marks follow their bars, and one undo brings back a deleted bar's" {
  tab = open_tab("/")
  choose_opening(tab, 3, "At bar 9")
  use_bar_tool(tab, 2, "Add a bar")
  expect tab.value("Opening") == "At bar 10" and cues_in(tab) == "1 6 10 14 18"
  use_bar_tool(tab, 10, "Delete bar")
  expect tab.value("Opening") == "From the top" and cues_in(tab) == "1 6 13 17"
  tab.click("Undo")
  expect tab.value("Opening") == "At bar 10" and cues_in(tab) == "1 6 10 14 18"
  expect tab.count(css(".tile")) == 22
}

test "a gap that's set to a bar inside the ending says so, and keeps its choice" {
  tab = open_tab("/")
  choose_opening(tab, 3, "At bar 9")
  expect tab.texts(css(".gap-panel option")).last() == "At bar 20"
  use_bar_tool(tab, 8, "Start the ending here")
  expect tab.is_visible("Gap 3, doesn't fit") and tab.value("Opening") == "At bar 9"
  expect tab.has_text(css(".trouble"), "Bar 9 is inside the ending")
  use_bar_tool(tab, 9, "Start the ending here")
  expect music_in(tab, 3) == "9–21 at 124.80 bpm"
  use_bar_tool(tab, 20, "Start the ending here")
  expect music_in(tab, 3) == "9–21 at 124.80 bpm" and cues_in(tab) == "1 5 9 13 17"
}

test "a gap that's set to the ending's first bar follows it past the last bar that was listed" {
  tab = open_tab("/")
  choose_opening(tab, 4, "At bar 20")
  use_bar_tool(tab, 2, "Add a bar")
  expect tab.value("Opening") == "At bar 21" and music_in(tab, 4) == "21–22 at 126 bpm"
}
