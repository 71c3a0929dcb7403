import json
import test_tabs { BrowserTab, css, open_tab }
import ../helpers/opening_tabs { open_by_touch, open_phrase_show, open_show }
import ../helpers/reading_back { bars_in, music_in, saved_show }
import ../helpers/sample_shows { phrase_show, solo_show }
import ../helpers/steps { enter, pick_gap, start_from }
import ../rules/pace { Pace }

with test_tabs

test "more leeway, a longer silence or another tempo each make a gap fit" {
  // Six bars take 12 s, and can be stretched to 12.5 s.
  tab = open_phrase_show(140, [])
  expect tab.is_visible("1 gap doesn’t fit")
  (label, setting, tempo) = each(
    ("Tempo leeway", "8", "110.76 bpm, 7.7% slower"),
    ("Longest silence", "20", "120 bpm, as written"),
    ("Tempo", "105", "105 bpm, as written"),
  )
  tab.type(label, setting)
  expect bars_in(tab, 1) == "1 2 3 4 5 6" and tab.is_visible(tempo)
}

test "each slider says what it's set to" {
  tab = open_phrase_show(140, [])
  expect tab.texts(css(".reading"))
    == ["120 bpm", "±4%, 115.20 to 124.80 bpm", "1.0 s before talk", "Off", "90% smooth"]
}

test "with no leeway, a gap is played as written or else flagged" {
  tab = open_tab("/")
  tab.type("Tempo leeway", "0")
  expect tab.texts(css(".reading"))[1] == "±0%, 126 bpm"
  for (gap, bars) in [(1, "1–5, 18–21"), (4, "20–21")] {
    expect music_in(tab, gap) == "{bars} at 126 bpm" and tab.is_visible("126 bpm, as written")
  }

  for gap in [2, 3] {
    pick_gap(tab, gap)
    expect tab.is_visible("Gap {gap}, doesn't fit")
    expect tab.texts(css(".remedies button")) == ["Make it 0.3 s shorter", "Make it 0.9 s longer"]
  }
}

test "a rougher join is used once it's let in" {
  tab = open_phrase_show(85, [])
  tab.click("Forbid 1 → 4")
  tab.type("Roughest join", "70")
  expect bars_in(tab, 1) == "1 2 5 6"
}

test "the show can't end before its last break, or last over fifteen minutes" {
  tab = open_phrase_show(300, [(125, 175)])
  enter(tab, "Show length", "5")
  expect tab.is_visible("The show can’t end before 0:17.5.")
  enter(tab, "Show length", "99:00")
  expect tab.is_visible("A show can last up to 15:00.") and tab.value("Show length") == "15:00.0"
}

test "each slider reaches just what a show may have, and is undone and redone" {
  tab = open_phrase_show(125, [])
  sliders = [
    ("Tempo", "50", "200"),
    ("Tempo leeway", "0", "10"),
    ("Longest silence", "3", "30"),
    ("Ring out", "0", "20"),
    ("Roughest join", "0", "100"),
  ]

  for (label, least, most) in sliders {
    expect tab.attribute(label, "min") == least and tab.attribute(label, "max") == most
    tab.type(label, most)
  }

  changed = saved_show(tab)
  expect changed.pace == Pace { bpm: 200, leeway: 10, silence: 30 } and changed.threshold == 100
  expect changed.ring_out == 20
  for _ in sliders { tab.click("Undo") }
  expect saved_show(tab) == phrase_show(125, [])
  for _ in sliders { tab.click("Redo") }
  expect saved_show(tab) == changed
}

fn ring_out(tab: BrowserTab) -> Text {
  tab.texts(css(".slider:has([aria-label='Ring out']) .reading"))[0]
}

// What the chosen gap's panel gives under "Stops".
fn stops(tab: BrowserTab) -> Text { tab.texts(css(".facts dd"))[2] }

test "Ring out makes a gap stop later, with the same bars and tempo, and outlasts a reload" {
  tab = open_tab("/")
  for _ in 0..3 {
    tab.press_in("Break 1", "enter")
    tab.click("Delete break")
  }

  tab.type("Longest silence", "30")
  enter(tab, "Show length", "0:42.0")
  expect saved_show(tab) == solo_show(0) and music_in(tab, 1) == "1–21 at 126 bpm"
  expect ring_out(tab) == "Off" and stops(tab) == "2.0 s before the show ends"
  tab.type("Ring out", "15")
  for _ in 0..2 {
    expect ring_out(tab) == "1.5 s" and music_in(tab, 1) == "1–21 at 126 bpm"
    expect stops(tab) == "0.5 s before the show ends"
    tab.reload()
  }
}

test "a short show rings too, and one that's too short is flagged as it is with Ring out off" {
  (setting, silence) = each((15, "0.7 s"), (0, "2.2 s"))
  tab = open_show(solo_show(setting))
  enter(tab, "Show length", "0:06.0")
  expect music_in(tab, 1) == "20–21 at 126 bpm" and stops(tab) == "{silence} before the show ends"
  enter(tab, "Show length", "0:03.0")
  expect tab.is_visible("1 gap doesn’t fit")
    and tab.is_visible("This gap can’t be fitted, so it stays silent.")
  expect tab.texts(css(".remedies button")) == ["Make it 0.9 s longer"]
}

test "each gap stops when its ring does, and never less than 0.2 s early" {
  tab = open_tab("/")
  start_from(tab, "Eight blank bars")
  for (setting, silence) in [
    ("0", "0.5 s"), ("2", "0.3 s"), ("3", "0.2 s"), ("4", "0.2 s"), ("20", "0.2 s"),
  ] {
    tab.type("Ring out", setting)
    expect music_in(tab, 1) == "1–8 at 120 bpm" and stops(tab) == "{silence} before the announcer"
    expect music_in(tab, 2) == "1–5, 2–8 at 120 bpm"
      and stops(tab) == "{silence} before the show ends"
  }
}

test "Ring out is saved in a file, and is off in an example or an older file" {
  tab = open_show(solo_show(15))
  tab.click("Save")
  tab.add_file("solo.json", "application/json", tab.downloads()[0].body)
  older = json.encode(solo_show(15)).replace(`,"ring_out":15`, "")
  tab.add_file("older.json", "application/json", older.bytes)
  start_from(tab, "The Shipping Forecast")
  expect ring_out(tab) == "Off"
  tab.type("Open", "solo.json")
  expect ring_out(tab) == "1.5 s"
  tab.type("Open", "older.json")
  expect ring_out(tab) == "Off" and saved_show(tab) == solo_show(0)
}

test "Ring out is set in tenths and undone by keyboard" {
  tab = open_show(solo_show(0))
  tab.press_in("Ring out", "right")
  expect ring_out(tab) == "0.1 s" and tab.attribute("Ring out", "aria-valuetext") == "0.1 s"
  tab.press("end")
  expect ring_out(tab) == "2.0 s" and tab.is_focused("Ring out")
  tab.press("ctrl+z")
  expect ring_out(tab) == "0.1 s"
}

test "Ring out can be set on a phone" {
  tab = open_by_touch(360, height: 740)
  tab.tap("Ring out")
  expect ring_out(tab) == "1.0 s" and not tab.overflows_horizontally(css("html"))
}
