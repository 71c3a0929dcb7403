import test_tabs { css, open_tab }
import ../helpers { bars_in, enter, music_in, open_phrase_show, use_bar_tool }

with test_tabs

test "a gap's panel gives its bars, its tempo, its silence and its splices" {
  // Four bars take 8 s, and are hurried into 7.8 s. Ten take 20 s, and are stretched to 20.5 s.
  tab = open_phrase_show(450, [(80, 100), (225, 235)])
  expect tab.is_visible("8.0 s, from 0:00.0 to 0:08.0")
  expect tab.texts(css(".facts dd"))
    == ["4 bars: 1, 4–6", "123.08 bpm, 2.6% faster", "0.2 s before the announcer"]
  expect tab.texts(css(".splices .join-name")) == ["1 → 4"]
  expect tab.texts(css(".splices .effect")) == ["Skips 2 bars"]

  tab.click("Gap 2")
  expect tab.texts(css(".facts dd"))
    == ["6 bars: 1–6", "120 bpm, as written", "0.5 s before the announcer"]
  expect tab.is_visible("It fits with no splices.")

  tab.click("Gap 3")
  expect tab.texts(css(".facts dd"))
    == ["10 bars: 1–3, 2–3, 2–6", "117.07 bpm, 2.4% slower", "1.0 s before the show ends"]
  expect tab.texts(css(".splices .effect")) == ["Repeats 2 bars, 2 times"]
}

test "forbidding the only join that works flags the gap, and a remedy mends it" {
  tab = open_phrase_show(225, [(80, 100)])
  expect tab.is_visible("Every gap fits")
  tab.click(css(".splices button", text: "Forbid"))
  expect tab.is_visible("Gap 1, doesn't fit") and tab.is_visible("1 gap doesn’t fit")
  expect tab.texts(css(".remedies button")) == ["Make it 5.0 s shorter", "Make it 3.8 s longer"]

  tab.click("Make it 3.8 s longer")
  expect bars_in(tab, 1) == "1 2 3 4 5 6" and bars_in(tab, 2) == "1 2 3 4 5 6"
  expect tab.is_visible("Every gap fits")
}

test "the warning leads to each flagged gap in turn, and a sliver can be closed" {
  tab = open_phrase_show(160, [(25, 40), (45, 60)])
  tab.click("2 gaps don’t fit")
  expect tab.texts(css(".gap-panel h2")) == ["Gap 2"]
  tab.click("2 gaps don’t fit")
  expect tab.texts(css(".gap-panel h2")) == ["Gap 3"]
  tab.click("2 gaps don’t fit")
  tab.click("Close the gap")
  expect tab.count(css(".gap")) == 2 and tab.is_visible("1 gap doesn’t fit")
}

test "a gap that no version from the top fits opens at a cue, while there's one that will do" {
  tab = open_tab("/")
  enter(tab, "Show length", "1:58.7")
  expect music_in(tab, 4) == "13, 15, 20–21 at 126 bpm"
  if each(true, false) { use_bar_tool(tab, 13, "Cue") } else { tab.click("Forbid 13 → 15") }
  expect tab.is_visible("Gap 4, doesn't fit")
}
