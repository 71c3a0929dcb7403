import test_tabs { css }
import ../helpers/opening_tabs { open_phrase_show }
import ../helpers/reading_back { bars_in }
import ../helpers/sample_shows { phrase_show }
import ../helpers/steps { start_from }

with test_tabs

test "a show is saved to a file and opened again, with its forbidden joins" {
  tab = open_phrase_show(165, [])
  tab.click("Forbid 3 → 2")
  tab.click("Save")
  tab.add_file("mine.json", "application/json", tab.downloads()[0].body)
  for _ in 0..2 {
    start_from(tab, "News on the Hour")
    tab.type("Open", "mine.json")
    expect bars_in(tab, 1) == "1 2 1 2 3 4 5 6" and tab.count(css(".arc.forbidden")) == 1
  }
}

test "a file that isn't a show is refused" {
  tab = open_phrase_show(125, [])
  tab.add_file("list.txt", "text/plain", "eggs".bytes)
  tab.type("Open", "list.txt")
  expect tab.is_visible("“list.txt” isn’t a show that was saved from this page.")
  expect bars_in(tab, 1) == "1 2 3 4 5 6"
}

// The proofs hold of any show that meets its types' rules, and a file is where one could come in
// that doesn't.
test "a file is refused if its show breaks a rule" {
  tab = open_phrase_show(125, [])
  saved = json.encode(phrase_show(200, [(85, 100), (125, 140)]))
  (good, bad) = each(
    (`"start":125`, `"start":99`),
    (`"end":100`, `"end":94`),
    (`"length":200`, `"length":139`),
    (`"length":200`, `"length":9001`),
    (`"ending":5`, `"ending":6`),
    (`"forbidden":[]`, `"forbidden":[{"from":0,"to":6}]`),
    (`"marks":[]`, `"marks":[6]`),
    (`"first_opening":"top"`, `"first_opening":{"at":6}`),
    (`"next_opening":"top"`, `"next_opening":{"at":6}`),
    (`"leeway":4`, `"leeway":11`),
    (`"silence":10`, `"silence":2`),
    (`"ring_out":0`, `"ring_out":21`),
    (`"ring_out":0`, `"ring_out":-1`),
    (`"ring_out":0`, `"ring_out":1.5`),
    (`"first":3,"last":3`, `"first":1,"last":3`),
    (`"bars":[`, `"bars":[` + `{"chord":{},"notes":[]},`.repeat(27)),
  )

  tab.add_file("bad.json", "application/json", saved.replace(good, bad).bytes)
  tab.type("Open", "bad.json")
  expect tab.is_visible("“bad.json” isn’t a show that was saved from this page.")
  expect tab.is_disabled("Undo")
}

test "a file may have 32 bars" {
  tab = open_phrase_show(125, [])
  more = `"bars":[` + `{"chord":{},"notes":[]},`.repeat(26)
  tab.add_file(
    "long.json",
    "application/json",
    json.encode(phrase_show(125, [])).replace(`"bars":[`, more).bytes,
  )
  tab.type("Open", "long.json")
  expect tab.count(css(".tile")) == 32
}
