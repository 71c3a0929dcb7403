import test_tabs { BrowserTab, css }
import ../helpers/opening_tabs { open_phrase_show, open_show }
import ../helpers/reading_back { bars_in }
import ../helpers/sample_shows { phrase_show }
import ../rules/show { Show }
import ../rules/sketch

with test_tabs

fn arc(join: Str) -> Text { css(".arc[data-join='{join}']") }

fn standings(tab: BrowserTab) -> List<Text> {
  ["1 → 4", "2 → 1", "3 → 2"].map(join => tab.attribute(arc(join), "class") else "")
}

test "an arc runs from the end of one bar to the start of another" {
  // Each of the six bars is 150 wide.
  tab = open_phrase_show(125, [])
  expect tab.count(css(".arc")) == 3
  skip = tab.attribute(css("svg:not(.repeats) [data-join='1 → 4'] .line"), "d") else ""
  expect skip.starts_with("M 150 120 ") and skip.ends_with(" 450 120")
  repeat = tab.attribute(css("svg.repeats [data-join='3 → 2'] .line"), "d") else ""
  expect repeat.starts_with("M 450 0 ") and repeat.ends_with(" 150 0")
}

test "the arcs show which joins are used, here or elsewhere, and which are forbidden" {
  tab = open_phrase_show(265, [(85, 100)])
  expect standings(tab) == ["arc here", "arc spare", "arc elsewhere"]
  tab.click("Gap 2")
  expect standings(tab) == ["arc elsewhere", "arc spare", "arc here"]
  tab.click("Forbid 3 → 2")
  expect standings(tab) == ["arc elsewhere", "arc here", "arc forbidden"]
  expect bars_in(tab, 2) == "1 2 1 2 3 4 5 6"
}

test "every join of the longest tune has an arc" {
  // Each of 31 bars may jump to any of the 32, other than the next.
  tab = open_show(Show { ..phrase_show(125, []), tune: sketch.tune(List.filled(32, "C"), 31) })
  expect tab.count(css(".arc")) == 31 * 31
  expect ["1 → 32", "31 → 1", "31 → 31"].all(join => tab.count(arc(join)) == 1)
}

test "an arc is clicked to forbid its join, and to allow it again" {
  tab = open_phrase_show(125, [])
  tab.point_at(css("svg[aria-label='Joins that skip bars']"), 300.0, 61.0)
  tab.pointer_down()
  tab.pointer_up()
  expect tab.is_visible("Skips 2 bars, 96% smooth")
  tab.click("Forbid 1 → 4")
  expect tab.count(css(".arc.forbidden")) == 1
  tab.click("Allow 1 → 4")
  expect tab.count(css(".arc.forbidden")) == 0
}

test "a forbidden join stays on the map when it's no longer smooth enough" {
  tab = open_phrase_show(85, [])
  tab.click("Forbid 1 → 4")
  tab.type("Roughest join", "70")
  tab.click("Forbid 2 → 5")
  tab.type("Roughest join", "90")
  expect tab.count(css(".arc.forbidden")) == 2
}

test "picking a bar marks those that are like it" {
  tab = open_phrase_show(125, [])
  tab.click("Bar 2")
  expect tab.texts(css(".tile.alike b")) == ["4"] and tab.texts(css(".tile.ending b")) == ["6"]
  expect tab.attribute("Bar 1", "data-tip") == "0% like bar 2"
}

test "a bar's picture has its notes at their steps, with the high ones at the top" {
  tab = open_phrase_show(125, [])
  low = css("[aria-label='Bar 5'] rect:last-child")
  expect tab.attribute(low, "x") == "3" and tab.attribute(low, "y") == "22"
  expect tab.attribute(css("[aria-label='Bar 6'] rect:first-child"), "y") == "0"
}
