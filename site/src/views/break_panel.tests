import test_tabs { css, open_tab }
import ../helpers/opening_tabs { open_first_break }
import ../helpers/reading_back { saved_breaks, saved_show }
import ../helpers/steps { enter }

with test_tabs

test "a break's times can be typed, and stop at its neighbor" {
  tab = open_first_break()
  enter(tab, "Starts at", "0:08.5")
  enter(tab, "Lasts", "3")
  expect saved_breaks(tab) == [(85, 115), (300, 320)] and tab.value("Lasts") == "0:03.0"
  enter(tab, "Starts at", "29")
  expect tab.is_visible("The nearest it can start is 0:27.0.")
  enter(tab, "Lasts", "9")
  expect tab.is_visible("The nearest it can last is 3.0 s.") and tab.value("Lasts") == "0:03.0"
}

test "what isn't a time is refused, and the field goes back" {
  tab = open_first_break()
  enter(tab, "Starts at", "soon")
  expect tab.is_visible("Write a time such as 1:05.5, or 65.5 in seconds.")
  expect tab.value("Starts at") == "0:12.5" and tab.is_disabled("Undo")
}

test "a time that's typed in and put back as it was still follows its break" {
  tab = open_first_break()
  tab.type("Starts at", "0:12.5")
  tab.press_in("Break 1", "shift+right")
  expect tab.value("Starts at") == "0:13.5"
}

test "the script shows on the timeline, and is undone in one step" {
  tab = open_first_break()
  tab.type("What the announcer says", "Hello there")
  expect tab.texts(css(".talk .script"))[0] == "Hello there"
  tab.click("Undo")
  expect saved_show(tab).timeline.breaks[0].words == ""
}

test "a script keeps the first 2,000 characters that are pasted over it" {
  tab = open_tab("/")
  tab.press_in("Break 1", "enter")
  script = List.filled_by(500, i => "{i.zero_pad(4)} ").join("")
  tab.press_in("What the announcer says", "ctrl+a")
  tab.paste("What the announcer says", script)
  tab.reload()
  tab.press_in("Break 1", "enter")
  expect script.size == 2_500 and tab.value("What the announcer says") == script[..2_000]
}

test "a script stays with its own break as that's moved, and as another is deleted" {
  tab = open_first_break()
  tab.press_in("Break 2", "enter")
  tab.type("What the announcer says", "Goodbye")
  enter(tab, "Starts at", "25")
  tab.click("Add a break")
  expect tab.texts(css(".talk .script")) == ["", "Goodbye", ""]
  tab.click("Delete break")
  expect tab.texts(css(".talk .script")) == ["", "Goodbye"]
}

test "deleting a break joins its gaps" {
  tab = open_first_break()
  tab.click("Delete break")
  expect tab.is_visible("30.0 s, from 0:00.0 to 0:30.0")
}
