import test_tabs { css }
import ../helpers { bars_in, open_phrase_show }

with test_tabs

test "the table has every join, with the gaps that use it, and forbids or allows one" {
  tab = open_phrase_show(285, [(85, 100), (185, 200)])
  tab.click("List them")
  tab.click(css("table [aria-label='Forbid 2 → 1']"))
  expect tab.texts(css("tbody td:not(:last-child)")) == [
    "1", "4", "Skips 2 bars", "96%", "Gaps 1, 2, 3",
    "2", "1", "Repeats 2 bars", "96%", "Forbidden",
    "3", "2", "Repeats 2 bars", "96%", "",
  ]

  tab.click(css("table [aria-label='Forbid 1 → 4']"))
  expect tab.is_visible("3 gaps don’t fit")
  tab.click("Allow 1 → 4")
  expect bars_in(tab, 3) == "1 4 5 6"
}

test "a tune with no joins says what to do" {
  tab = open_phrase_show(125, [])
  tab.click("List them")
  tab.type("Roughest join", "100")
  expect tab.count(css("table")) == 0
  expect tab.is_visible("No bars are enough alike yet. Repeat a phrase, or let in rougher joins.")
}
