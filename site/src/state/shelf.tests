import json
import random
import test_tabs { BrowserTab, css, open_tab, wait }
import ../helpers/opening_tabs { open_phrase_show }
import ../helpers/reading_back { saved_show }
import ../helpers/sample_shows { phrase_show }
import ../helpers/steps { start_from }

with test_tabs

test "a look at an example and a reload don't lose the show that was being made" {
  tab = open_phrase_show(165, [])
  start_from(tab, "News on the Hour")
  tab.reload()
  start_from(tab, "Earlier show 1 (6 bars, 0:16)")
  expect saved_show(tab) == phrase_show(165, [])
}

type Move = change | example | file | other_tab | earlier | reload

test "every show of the person's own that's been replaced can be opened again" {
  set_time_limit(120s)
  tab = open_phrase_show(165, [])
  tab.add_file("mine.json", "application/json", json.encode(phrase_show(85, [])).bytes)

  // A page takes a second or so to start, so this draws a few long runs, and not many short ones.
  var dice = random.new(each(1, 2, 3))
  var moves: List<Move> = [:change, :change, :file, :earlier, :earlier]
  for _ in 0..25 { moves.push(Move.all[dice.below(Move.all.size)]) }

  // The newest comes first.
  var replaced = List<Show>()
  for i, move in moves {
    before = saved_show(tab)
    match move {
      :change => tab.type("Tempo", "{100 + i}")
      :example => start_from(tab, "Eight blank bars")
      :file => tab.type("Open", "mine.json")
      :other_tab => start_from(open_tab("/"), "News on the Hour")
      :earlier => if not replaced.is_empty() {
        open_earlier(tab, replaced.size)
        expect saved_show(tab) == replaced[replaced.size - 1]
      }
      :reload => tab.reload()
    }

    wait(1s)
    is_own = Example.all.all(example => example.show() != before)
    if move != :change and is_own and saved_show(tab) != before {
      replaced = [before] + replaced.filter(show => show != before)
      replaced.truncate(10)
    }
  }

  tab.reload()
  tab.click("Start from…")
  expect tab.count(css("[role=menuitem]")) == Example.all.size + replaced.size
}

fn open_earlier(tab: BrowserTab, number: Int) {
  tab.click("Start from…")
  tab.click(css("[role=menuitem]:nth-of-type({Example.all.size + number})"))
}

test "the ten newest earlier shows are kept" {
  tab = open_phrase_show(165, [])
  for bpm in 100..=110 {
    tab.type("Tempo", "{bpm}")
    start_from(tab, "Eight blank bars")
  }

  tab.click("Start from…")
  expect tab.count(css("[role=menuitem]")) == Example.all.size + 10
  tab.click("Earlier show 10 (8 bars, 0:46)")
  expect saved_show(tab).pace.bpm == 101
}
