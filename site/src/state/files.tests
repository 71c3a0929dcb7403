import random
import test_tabs { BrowserTab, becomes_true, css, open_tab, wait }
import ../helpers/changes { Change, make_change }
import ../helpers/mix_model { plain_mix }
import ../helpers/opening_tabs { open_phrase_show, open_show }
import ../helpers/reading_back { bars_in, saved_show }
import ../helpers/sample_shows { crowded_show, phrase_show, solo_show }
import ../helpers/steps { start_from }
import ../rules/arrangement { Arrangement }
import ../rules/examples { Example }
import ../sound/band { Band }

with test_tabs

fn download_wav(tab: BrowserTab) -> List<u8> {
  count = tab.downloads().size
  tab.click("Download WAV")
  expect becomes_true(5s, () => tab.downloads().size == count + 1)
  tab.downloads()[count].body
}

fn is_silent(wav_file: [u8], from_ms: Int, to_ms: Int) -> Bool {
  wav_file[44 + from_ms * 64..44 + to_ms * 64].all(byte => byte == 0)
}

test "the recording has the band, then silence, then the announcer, and warns of a flagged gap" {
  tab = open_phrase_show(45, [(25, 40)])
  bytes = download_wav(tab)
  expect bytes.size == 44 + 288_000 and bytes.starts_with("RIFF")
  expect bytes.le32(4) == 288_036 and bytes.le32(24) == 32_000 and bytes.le32(40) == 288_000
  expect not is_silent(bytes, 0, 100) and not is_silent(bytes, 1_800, 2_000)
  expect is_silent(bytes, 2_000, 2_500) and not is_silent(bytes, 2_500, 2_600)
  expect is_silent(bytes, 4_000, 4_500)
  expect tab.is_visible("The recording is silent in 1 gap that didn’t fit.")
}

// Whether the file has the show's score, to within a step of its 16-bit samples.
fn is_recording_of(wav_file: [u8], show: Show) -> Bool {
  model = plain_mix(score.whole_show(Arrangement(show)), 0, show.timeline.length * 100)
  if wav_file.size != 44 + model.size * 2 { return false }
  for i, wanted in model {
    sample = i16.wrap(wav_file.le16(44 + i * 2) else return false)
    if not ((F64(sample) - wanted * 32_767.0).abs() < 1.0) { return false }
  }

  true
}

test "the recording has every gap and every break of a crowded show" {
  set_time_limit(120s)
  expect is_recording_of(download_wav(open_show(crowded_show())), crowded_show())
}

// The largest sample in the 50 ms from this time, out of 32,767.
fn level_at(wav_file: [u8], ms: Int) -> Int {
  levels = List.filled_by(
    50 * 32,
    i => Int(i16.wrap(wav_file.le16(44 + ms * 64 + i * 2) else panic("it's past the end"))).abs(),
  )
  levels.max() else panic("there are no samples")
}

test "with each band, the recording rings out, and is as it was before the last bar" {
  set_time_limit(240s)
  tab = open_show(Show { ..solo_show(0), band: each(Band.all) })
  off = download_wav(tab)
  tab.type("Ring out", "15")
  on = download_wav(tab)

  // The last bar starts at 38.095 s.
  expect on.size == 44 + 42_000 * 64 and on[..44 + 38_095 * 64] == off[..44 + 38_095 * 64]
  expect level_at(on, 40_500) > 3_000 and 0 < level_at(on, 41_200) < level_at(on, 40_500) / 4
  expect is_silent(on, 41_500, 42_000) and is_silent(off, 40_000, 42_000)
}

test "a flagged gap's recording is silent, even with Ring out on" {
  var show = solo_show(15)
  show.timeline.set_length(30)
  expect is_silent(download_wav(open_show(show)), 0, 3_000)
}

test "a join that's forbidden during a recording is in no file" {
  set_time_limit(120s)
  tab = open_phrase_show(85, [])
  tab.click("Download WAV")
  tab.click("Forbid 1 → 4")
  wait(5s)
  expect tab.downloads().size == 0
  expect is_silent(download_wav(tab), 0, 8_500)
}

test "any change stops a recording, and says so" {
  set_time_limit(120s)
  tab = open_phrase_show(125, [(85, 100)])
  tab.type("Longest silence", "11")
  tab.click("Download WAV")
  make_change(tab, each(Change.all))
  wait(1s)
  expect tab.downloads().size == 0 and not tab.is_disabled("Download WAV")
  expect tab.is_visible("The show was changed, so its recording was stopped.")
}

test "a show is saved to a file and opened again, with its forbidden joins" {
  tab = open_phrase_show(165, [])
  tab.click("Forbid 3 → 2")
  tab.click("Save")
  tab.add_file("mine.json", "application/json", tab.downloads()[0].body)
  for _ in 0..2 {
    start_from(tab, "News on the Hour")
    tab.type("Open", "mine.json")
    expect bars_in(tab, 1) == "1 2 1 2 3 4 5 6" and tab.count(css(".arc.forbidden")) == 1
  }
}

test "a look at an example and a reload don't lose the show that was being made" {
  tab = open_phrase_show(165, [])
  start_from(tab, "News on the Hour")
  tab.reload()
  start_from(tab, "Earlier show 1 (6 bars, 0:16)")
  expect saved_show(tab) == phrase_show(165, [])
}

type Move = change | example | file | other_tab | earlier | reload

test "every show of the person's own that's been replaced can be opened again" {
  set_time_limit(120s)
  tab = open_phrase_show(165, [])
  tab.add_file("mine.json", "application/json", json.encode(phrase_show(85, [])).bytes)

  // A page takes a second or so to start, so this draws a few long runs, and not many short ones.
  var dice = random.new(each(1, 2, 3))
  var moves: List<Move> = [:change, :change, :file, :earlier, :earlier]
  for _ in 0..25 { moves.push(Move.all[dice.below(Move.all.size)]) }

  // The newest comes first.
  var replaced = List<Show>()
  for i, move in moves {
    before = saved_show(tab)
    match move {
      :change => tab.type("Tempo", "{100 + i}")
      :example => start_from(tab, "Eight blank bars")
      :file => tab.type("Open", "mine.json")
      :other_tab => start_from(open_tab("/"), "News on the Hour")
      :earlier => if not replaced.is_empty() {
        open_earlier(tab, replaced.size)
        expect saved_show(tab) == replaced[replaced.size - 1]
      }
      :reload => tab.reload()
    }

    wait(1s)
    is_own = Example.all.all(example => example.show() != before)
    if move != :change and is_own and saved_show(tab) != before {
      replaced = [before] + replaced.filter(show => show != before)
      replaced.truncate(10)
    }
  }

  tab.reload()
  tab.click("Start from…")
  expect tab.count(css("[role=menuitem]")) == Example.all.size + replaced.size
}

fn open_earlier(tab: BrowserTab, number: Int) {
  tab.click("Start from…")
  tab.click(css("[role=menuitem]:nth-of-type({Example.all.size + number})"))
}

test "the ten newest earlier shows are kept" {
  tab = open_phrase_show(165, [])
  for bpm in 100..=110 {
    tab.type("Tempo", "{bpm}")
    start_from(tab, "Eight blank bars")
  }

  tab.click("Start from…")
  expect tab.count(css("[role=menuitem]")) == Example.all.size + 10
  tab.click("Earlier show 10 (8 bars, 0:46)")
  expect saved_show(tab).pace.bpm == 101
}

test "a file that isn't a show is refused" {
  tab = open_phrase_show(125, [])
  tab.add_file("list.txt", "text/plain", "eggs".bytes)
  tab.type("Open", "list.txt")
  expect tab.is_visible("“list.txt” isn’t a show that was saved from this page.")
  expect bars_in(tab, 1) == "1 2 3 4 5 6"
}

// The proofs hold of any show that meets its types' rules, and a file is where one could come in
// that doesn't.
test "a file is refused if its show breaks a rule" {
  tab = open_phrase_show(125, [])
  saved = json.encode(phrase_show(200, [(85, 100), (125, 140)]))
  (good, bad) = each(
    (`"start":125`, `"start":99`),
    (`"end":100`, `"end":94`),
    (`"length":200`, `"length":139`),
    (`"length":200`, `"length":9001`),
    (`"ending":5`, `"ending":6`),
    (`"forbidden":[]`, `"forbidden":[{"from":0,"to":6}]`),
    (`"marks":[]`, `"marks":[6]`),
    (`"first_opening":"top"`, `"first_opening":{"at":6}`),
    (`"next_opening":"top"`, `"next_opening":{"at":6}`),
    (`"leeway":4`, `"leeway":11`),
    (`"silence":10`, `"silence":2`),
    (`"ring_out":0`, `"ring_out":21`),
    (`"ring_out":0`, `"ring_out":-1`),
    (`"ring_out":0`, `"ring_out":1.5`),
    (`"first":3,"last":3`, `"first":1,"last":3`),
    (`"bars":[`, `"bars":[` + `{"chord":{},"notes":[]},`.repeat(27)),
  )

  tab.add_file("bad.json", "application/json", saved.replace(good, bad).bytes)
  tab.type("Open", "bad.json")
  expect tab.is_visible("“bad.json” isn’t a show that was saved from this page.")
  expect tab.is_disabled("Undo")
}

test "a file may have 32 bars" {
  tab = open_phrase_show(125, [])
  more = `"bars":[` + `{"chord":{},"notes":[]},`.repeat(26)
  tab.add_file(
    "long.json",
    "application/json",
    json.encode(phrase_show(125, [])).replace(`"bars":[`, more).bytes,
  )
  tab.type("Open", "long.json")
  expect tab.count(css(".tile")) == 32
}
