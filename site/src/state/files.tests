import test_tabs { becomes_true, css }
import ../helpers { bars_in, open_phrase_show, start_from }

with test_tabs

fn is_silent(wav_file: [u8], from_ms: Int, to_ms: Int) -> Bool {
  wav_file[44 + from_ms * 64..44 + to_ms * 64].all(byte => byte == 0)
}

test "the recording has the band, then silence, then the announcer, and warns of a flagged gap" {
  tab = open_phrase_show(45, [(25, 40)])
  tab.click("Download WAV")
  expect becomes_true(5s, () => tab.downloads().size == 1)
  bytes = tab.downloads()[0].body
  expect bytes.size == 44 + 288_000 and bytes.starts_with("RIFF")
  expect bytes.le32(4) == 288_036 and bytes.le32(24) == 32_000 and bytes.le32(40) == 288_000
  expect not is_silent(bytes, 0, 100) and not is_silent(bytes, 1_800, 2_000)
  expect is_silent(bytes, 2_000, 2_500) and not is_silent(bytes, 2_500, 2_600)
  expect is_silent(bytes, 4_000, 4_500)
  expect tab.is_visible("The recording is silent in 1 gap that didn’t fit.")
}

test "a show is saved to a file and opened again, with its forbidden joins" {
  tab = open_phrase_show(165, [])
  tab.click("Forbid 3 → 2")
  tab.click("Save")
  tab.add_file("mine.json", "application/json", tab.downloads()[0].body)
  for _ in 0..2 {
    start_from(tab, "News on the Hour")
    tab.type("Open", "mine.json")
    expect bars_in(tab, 1) == "1 2 1 2 3 4 5 6" and tab.count(css(".arc.forbidden")) == 1
  }
}

test "a file that isn't a show is refused" {
  tab = open_phrase_show(125, [])
  tab.add_file("list.txt", "text/plain", "eggs".bytes)
  tab.type("Open", "list.txt")
  expect tab.is_visible("“list.txt” isn’t a show that was saved from this page.")
  expect bars_in(tab, 1) == "1 2 3 4 5 6"
}
