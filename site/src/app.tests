import json
import test_tabs { becomes_true, css, open_tab, wait }
import ./helpers/fake_speaker { FakeSpeaker }
import ./helpers/opening_tabs { open_phrase_show, store_show }
import ./helpers/reading_back { bars_in }
import ./helpers/sample_shows { phrase_show }
import ./helpers/steps { enter, start_from }
import ./rules/sketch

with test_tabs

test "the first screen shows each gap's bars and splices, and the announcer's breaks" {
  tab = open_tab("/")
  expect bars_in(tab, 1) == "1 2 3 4 5 18 19 20 21" and bars_in(tab, 4) == "20 21"
  expect tab.count(css("[aria-label='Gap 1'] .splice")) == 1
  expect tab.count(css(".talk")) == 3
}

test "opening an example can be undone and redone, and outlasts a reload" {
  tab = open_tab("/")
  expect tab.is_disabled("Undo")
  start_from(tab, "Eight blank bars")
  expect bars_in(tab, 1) == "1 2 3 4 5 6 7 8"
  tab.press("ctrl+z")
  expect bars_in(tab, 1) == "1 2 3 4 5 18 19 20 21"
  tab.click("Redo")
  tab.reload()
  expect bars_in(tab, 1) == "1 2 3 4 5 6 7 8"
}

test "each press of an arrow is a step of its own, and Undo takes back the last 200" {
  set_time_limit(120s)
  tab = open_tab("/")
  tab.focus("Break 1")
  for _ in 0..201 { tab.press("right") }
  expect tab.value("Starts at") == "0:38.1"
  for _ in 0..200 { tab.click("Undo") }
  expect tab.is_disabled("Undo") and tab.value("Starts at") == "0:18.1"
}

test "another tab's change is shown, and can't be undone from here" {
  tab = open_tab("/")
  start_from(tab, "News on the Hour")
  start_from(open_tab("/"), "Eight blank bars")
  wait(1s)
  expect bars_in(tab, 1) == "1 2 3 4 5 6 7 8" and tab.is_disabled("Undo")
}

test "each text field follows the show when that's changed under it, whatever was typed" {
  tab = open_phrase_show(300, [(125, 175)])
  tab.press_in("Break 1", "enter")
  var other = phrase_show(400, [(100, 120)])
  other.tune.set_bar(0, sketch.bar("C G4"))
  other.timeline.set_words(0, "Hello")
  (field, wanted) = each(
    ("Starts at", "0:10.0"),
    ("Lasts", "0:02.0"),
    ("What the announcer says", "Hello"),
    ("Show length", "0:40.0"),
    ("Melody", "G4 . . . . . . ."),
  )

  // The field keeps the focus, as it does under a finger's drag.
  tab.type(field, each(tab.value(field), "D5", "7"))
  store_show(tab, other)
  wait(1s)
  expect tab.value(field) == wanted and tab.attribute("Melody", "aria-invalid") == "false"
}

test "a show that an earlier release saved is taken over, and then changed as any other" {
  tab = open_tab("/")
  tab.store(:local, "show", json.encode(phrase_show(165, [])))
  tab.reload()
  expect bars_in(tab, 1) == "1 2 3 2 3 4 5 6"
  tab.click("Forbid 3 → 2")
  tab.reload()
  expect bars_in(tab, 1) == "1 2 1 2 3 4 5 6"
}

test "a saved show that breaks the rules gives way to the first example" {
  tab = open_tab("/")
  start_from(tab, "Eight blank bars")
  saved = tab.stored(:unsent, "show") else panic("nothing was saved")
  tab.store(:unsent, "show", saved.replace(`"ending":6`, `"ending":8`))
  tab.reload()
  expect bars_in(tab, 4) == "20 21"
}

test "the person is told if their saved show can't be read, until they go on with another" {
  tab = open_tab("/")
  expect tab.count(css(".alert")) == 0
  tab.store(each(:unsent, :local), "show", each("", "[]", `{"tune":`))
  tab.reload()
  expect tab.texts(css(".alert"))
    == ["The show that was kept in this browser couldn’t be read, so this is a different one."]
  tab.type("Tempo", "100")
  tab.reload()
  expect tab.count(css(".alert")) == 0
}

test "the show can still be changed when the browser's storage is full" {
  tab = open_tab("/")
  tab.set_storage_full(true)
  start_from(tab, "Eight blank bars")
  expect bars_in(tab, 1) == "1 2 3 4 5 6 7 8"
}

test "the page fits a phone" {
  tab = open_tab("/")
  tab.resize(360, 740)
  tab.click("List them")
  expect not tab.overflows_horizontally(css("html"))
}

test "nothing that's clicked or typed at random breaks the page" with Speaker = FakeSpeaker {} {
  set_time_limit(180s)
  tab = open_phrase_show(each(45, 125), [(25, 40)])
  tab.run_random_steps(60)
}

test "a long show scrolls to keep the playhead in view" with Speaker = FakeSpeaker {} {
  tab = open_phrase_show(6_000, [])
  tab.type("Playhead", "4000")
  tab.click("Play the show")
  expect becomes_true(5s, () => 0.0 < tab.bounding_box(css(".playhead")).x < 400.0)
}

test "the example in README.md runs as it's shown" {
  set_time_limit(120s)
  tab = open_tab("/")
  start_from(tab, "Eight blank bars")
  melodies = [
    "E5 - G5 - E5 - C5 -", "F5 - A5 - F5 - C5 -", "G5 - E5 - C5 - E5 -", "D5 - - - G4 - - -",
    "E5 - G5 - E5 - C5 -", "F5 - A5 - F5 - C5 -", "D5 - F5 - D5 - B4 -", "C5 - - - - - - -",
  ]

  for i, melody in melodies {
    tab.click("Bar {i + 1}")
    tab.type("Melody", melody)
  }

  tab.click("Break 1")
  enter(tab, "Starts at", "0:08")
  tab.type("What the announcer says", "Good evening, and welcome!")
  expect tab.is_visible("Every gap fits")
  tab.click("Gap 1")
  expect tab.texts(css(".facts dd"))
    == ["4 bars: 1, 6–8", "123.08 bpm, 2.6% faster", "0.2 s before the announcer"]
  tab.click("Gap 2")
  expect tab.texts(css(".facts dd"))
    == ["16 bars: 1–5, 2–5, 2–8", "120 bpm, as written", "1.0 s before the show ends"]
  tab.click("Download WAV")
  expect becomes_true(5s, () => tab.downloads().size == 1)
  expect tab.downloads()[0].name == "radio-show.wav"
  expect tab.downloads()[0].body.size == 44 + 46_000 * 64
}
