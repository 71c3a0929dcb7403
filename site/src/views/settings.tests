import test_tabs { css }
import ../helpers { bars_in, enter, open_phrase_show, phrase_show, saved_show }
import ../rules/pace { Pace }

with test_tabs

test "more leeway, a longer silence or another tempo each make a gap fit" {
  // Six bars take 12 s, and can be stretched to 12.5 s.
  tab = open_phrase_show(140, [])
  expect tab.is_visible("1 gap doesn’t fit")
  (label, setting, tempo) = each(
    ("Tempo leeway", "8", "110.76 bpm, 7.7% slower"),
    ("Longest silence", "20", "120 bpm, as written"),
    ("Tempo", "105", "105 bpm, as written"),
  )
  tab.type(label, setting)
  expect bars_in(tab, 1) == "1 2 3 4 5 6" and tab.is_visible(tempo)
}

test "each slider says what it's set to" {
  tab = open_phrase_show(140, [])
  expect tab.texts(css(".reading"))
    == ["120 bpm", "±4%, 115.20 to 124.80 bpm", "1.0 s before talk", "90% smooth"]
}

test "a rougher join is used once it's let in" {
  tab = open_phrase_show(85, [])
  tab.click("Forbid 1 → 4")
  tab.type("Roughest join", "70")
  expect bars_in(tab, 1) == "1 2 5 6"
}

test "the show can't end before its last break, or last over fifteen minutes" {
  tab = open_phrase_show(300, [(125, 175)])
  enter(tab, "Show length", "5")
  expect tab.is_visible("The show can’t end before 0:17.5.")
  enter(tab, "Show length", "99:00")
  expect tab.is_visible("A show can last up to 15:00.") and tab.value("Show length") == "15:00.0"
}

test "each slider reaches just what a show may have, and is undone and redone" {
  tab = open_phrase_show(125, [])
  sliders = [
    ("Tempo", "50", "200"),
    ("Tempo leeway", "0", "10"),
    ("Longest silence", "3", "30"),
    ("Roughest join", "0", "100"),
  ]

  for (label, least, most) in sliders {
    expect tab.attribute(label, "min") == least and tab.attribute(label, "max") == most
    tab.type(label, most)
  }

  changed = saved_show(tab)
  expect changed.pace == Pace { bpm: 200, leeway: 10, silence: 30 } and changed.threshold == 100
  for _ in sliders { tab.click("Undo") }
  expect saved_show(tab) == phrase_show(125, [])
  for _ in sliders { tab.click("Redo") }
  expect saved_show(tab) == changed
}
