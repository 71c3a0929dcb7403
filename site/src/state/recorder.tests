import test_tabs { BrowserTab, becomes_true, wait }
import ../helpers/changes { Change, make_change }
import ../helpers/mix_model { plain_mix }
import ../helpers/opening_tabs { open_phrase_show, open_show }
import ../helpers/sample_shows { crowded_show, solo_show }
import ../rules/arrangement { Arrangement }
import ../sound/band { Band }

with test_tabs

fn download_wav(tab: BrowserTab) -> List<u8> {
  count = tab.downloads().size
  tab.click("Download WAV")
  expect becomes_true(5s, () => tab.downloads().size == count + 1)
  tab.downloads()[count].body
}

fn is_silent(wav_file: [u8], from_ms: Int, to_ms: Int) -> Bool {
  wav_file[44 + from_ms * 64..44 + to_ms * 64].all(byte => byte == 0)
}

test "the recording has the band, then silence, then the announcer, and warns of a flagged gap" {
  tab = open_phrase_show(45, [(25, 40)])
  bytes = download_wav(tab)
  expect bytes.size == 44 + 288_000 and bytes.starts_with("RIFF")
  expect bytes.le32(4) == 288_036 and bytes.le32(24) == 32_000 and bytes.le32(40) == 288_000
  expect not is_silent(bytes, 0, 100) and not is_silent(bytes, 1_800, 2_000)
  expect is_silent(bytes, 2_000, 2_500) and not is_silent(bytes, 2_500, 2_600)
  expect is_silent(bytes, 4_000, 4_500)
  expect tab.is_visible("The recording is silent in 1 gap that didn’t fit.")
}

// Whether the file has the show's score, to within a step of its 16-bit samples.
fn is_recording_of(wav_file: [u8], show: Show) -> Bool {
  model = plain_mix(score.whole_show(Arrangement(show)), 0, show.timeline.length * 100)
  if wav_file.size != 44 + model.size * 2 { return false }
  for i, wanted in model {
    sample = i16.wrap(wav_file.le16(44 + i * 2) else return false)
    if not ((F64(sample) - wanted * 32_767.0).abs() < 1.0) { return false }
  }

  true
}

test "the recording has every gap and every break of a crowded show" {
  set_time_limit(120s)
  expect is_recording_of(download_wav(open_show(crowded_show())), crowded_show())
}

// The largest sample in the 50 ms from this time, out of 32,767.
fn level_at(wav_file: [u8], ms: Int) -> Int {
  levels = List.filled_by(
    50 * 32,
    i => Int(i16.wrap(wav_file.le16(44 + ms * 64 + i * 2) else panic("it's past the end"))).abs(),
  )
  levels.max() else panic("there are no samples")
}

test "with each band, the recording rings out, and is as it was before the last bar" {
  set_time_limit(240s)
  tab = open_show(Show { ..solo_show(0), band: each(Band.all) })
  off = download_wav(tab)
  tab.type("Ring out", "15")
  on = download_wav(tab)

  // The last bar starts at 38.095 s.
  expect on.size == 44 + 42_000 * 64 and on[..44 + 38_095 * 64] == off[..44 + 38_095 * 64]
  expect level_at(on, 40_500) > 3_000 and 0 < level_at(on, 41_200) < level_at(on, 40_500) / 4
  expect is_silent(on, 41_500, 42_000) and is_silent(off, 40_000, 42_000)
}

test "a flagged gap's recording is silent, even with Ring out on" {
  var show = solo_show(15)
  show.timeline.set_length(30)
  expect is_silent(download_wav(open_show(show)), 0, 3_000)
}

test "a join that's forbidden during a recording is in no file" {
  set_time_limit(120s)
  tab = open_phrase_show(85, [])
  tab.click("Download WAV")
  tab.click("Forbid 1 → 4")
  wait(5s)
  expect tab.downloads().size == 0
  expect is_silent(download_wav(tab), 0, 8_500)
}

test "any change stops a recording, and says so" {
  set_time_limit(120s)
  tab = open_phrase_show(125, [(85, 100)])
  tab.type("Longest silence", "11")
  tab.click("Download WAV")
  make_change(tab, each(Change.all))
  wait(1s)
  expect tab.downloads().size == 0 and not tab.is_disabled("Download WAV")
  expect tab.is_visible("The show was changed, so its recording was stopped.")
}
