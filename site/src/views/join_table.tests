import test_tabs { css, open_tab }
import ../helpers/opening_tabs { open_phrase_show }
import ../helpers/reading_back { bars_in }

with test_tabs

test "the table has every join, with the gaps that use it, and forbids or allows one" {
  tab = open_phrase_show(285, [(85, 100), (185, 200)])
  tab.click("List them")
  tab.click(css("table [aria-label='Forbid 2 → 1']"))
  expect tab.texts(css("tbody td:not(:last-child)")) == [
    "1", "4", "Skips 2 bars", "96%", "Gaps 1, 2, 3",
    "2", "1", "Repeats 2 bars", "96%", "Forbidden",
    "3", "2", "Repeats 2 bars", "96%", "",
  ]

  tab.click(css("table [aria-label='Forbid 1 → 4']"))
  expect tab.is_visible("3 gaps don’t fit")
  tab.click("Allow 1 → 4")
  expect bars_in(tab, 3) == "1 4 5 6"
}

test "a tune with no joins says what to do" {
  tab = open_phrase_show(125, [])
  tab.click("List them")
  tab.type("Roughest join", "100")
  expect tab.count(css("table")) == 0
  expect tab.is_visible("No bars are enough alike yet. Repeat a phrase, or let in rougher joins.")
}

fn row_button(label: Str) -> Text { css("table [aria-label='{label}']") }

test "Forbid and Allow keep the keyboard's focus, even when they move their row" {
  set_time_limit(120s)
  tab = open_tab("/")
  tab.click("List them")
  if each(false, true) { tab.click(css("th button", text: "Used in")) }
  tab.press_in(row_button("Forbid 13 → 15"), "enter")
  expect tab.is_focused(row_button("Allow 13 → 15"))
  tab.press("space")
  expect tab.is_focused(row_button("Forbid 13 → 15")) and tab.count(css(".arc.forbidden")) == 0
}

test "a double click on Forbid doesn't allow the join again" {
  tab = open_phrase_show(125, [])
  tab.click("List them")
  tab.double_click(row_button("Forbid 2 → 1"))
  expect tab.count(css(".arc.forbidden")) == 1
}

test "the focus stays in the panel when allowing a rough join takes its row away" {
  tab = open_phrase_show(125, [])
  tab.click("List them")
  tab.click(row_button("Forbid 2 → 1"))
  tab.type("Roughest join", "100")
  tab.press_in(row_button("Allow 2 → 1"), "enter")
  expect tab.count(css("table")) == 0 and tab.is_focused(css("[aria-label='Every join']"))
}
