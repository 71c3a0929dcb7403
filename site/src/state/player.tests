import test_tabs { BrowserTab, css, open_tab }
import ../helpers/changes { Change, make_change }
import ../helpers/fake_speaker { FakeSpeaker, listen }
import ../helpers/mix_model { is_same_sound, plain_mix }
import ../helpers/opening_tabs { open_phrase_show, open_show }
import ../helpers/reading_back { caption, clock }
import ../helpers/sample_shows { crowded_show, phrase_show, solo_show }
import ../helpers/steps { start_from }
import ../rules/arrangement { Arrangement }
import ../rules/examples { Example }
import ../rules/show { Show }
import ../rules/tune { Join }
import ../rules/version { Version }

with test_tabs, Speaker = FakeSpeaker {}

// Bars 1, 4, 5 and 6, then a break from 8.5 to 10 seconds, and then the ending alone.
fn open() -> BrowserTab { open_phrase_show(125, [(85, 100)]) }

fn queued() -> List<F32> { Speaker.queue.calls.flat_map(call => call.args.samples) }

test "the page follows the show as it plays, and stops at its end" {
  set_time_limit(120s)
  tab = open()
  tab.click("Play the show")
  listen(1s)
  expect caption(tab) == "Bar 1" and tab.texts(css(".tile.sounding b")) == ["1"]
  listen(1_500ms)
  expect caption(tab) == "Bar 4, spliced on from bar 1" and tab.texts(css(".clock b")) == ["0:02.5"]
  expect tab.attribute(css(".arc.sounding"), "data-join") == "1 → 4"
  expect tab.attribute(css(".playhead"), "style") == "left: 20%;"
  listen(6_500ms)
  expect caption(tab) == "Mumble, mumble…" and tab.count(css(".lamp.lit")) == 1
  listen(4s)
  expect tab.is_visible("Play the show") and tab.texts(css(".clock b")) == ["0:12.5"]
  tab.press("p")
  listen(1s)
  expect caption(tab) == "Bar 1"
}

test "the speaker gets the show from where the playhead is" {
  tab = open()
  tab.type("Playhead", "95")
  tab.click("Play the show")
  listen(4s)
  sounds = score.whole_show(Arrangement(phrase_show(125, [(85, 100)])))
  expect queued() == Mixer(sounds, from: 9_500).next_block(3_000)
}

test "a pause keeps the place" {
  tab = open()
  tab.click("Play the show")
  listen(1s)
  tab.click("Pause the show")
  listen(3s)
  expect tab.texts(css(".clock b")) == ["0:01.0"] and Speaker.stop.calls.size == 1
}

test "forbidding a join stops the show before it's reached" {
  tab = open()
  tab.click("Play the show")
  listen(1s)
  tab.click("Forbid 1 → 4")
  listen(50ms)
  expect tab.is_visible("Play the show") and Speaker.stop.calls.size == 1
}

test "any change stops the show or an audition, and nothing more is queued" {
  set_time_limit(120s)
  tab = open()

  // This gives Undo something to do.
  tab.type("Longest silence", "11")
  tab.click(each("Play the show", "Hear 1 → 4"))
  listen(50ms)
  expect tab.count(css(".tile.sounding")) == 1 and Speaker.stop.calls.is_empty()
  make_change(tab, each(Change.all))
  listen(50ms)
  expect tab.count(css(".tile.sounding")) == 0 and Speaker.stop.calls.size == 1
  blocks = Speaker.queue.calls.size
  listen(2s)
  expect Speaker.queue.calls.size == blocks
}

test "after a join is forbidden, the speaker gets the version that does without it" {
  set_time_limit(120s)
  tab = open_phrase_show(165, [])
  tab.click("Play the show")
  tab.click("Forbid 3 → 2")
  listen(50ms)
  before = queued().size
  tab.click("Back to the start")
  tab.click("Play the show")
  listen(17s)
  version = Version { bars: [0, 1, 0, 1, 2, 3, 4, 5], tempo: 12_000 }
  sounds = score.music(phrase_show(165, []), version, 0, 0)
  expect is_same_sound(queued()[before..], plain_mix(sounds, 0, 16_500))
}

test "the speaker gets every gap and every break of a crowded show" {
  set_time_limit(120s)
  tab = open_show(crowded_show())
  tab.click("Play the show")
  listen(31s)
  sounds = score.whole_show(Arrangement(crowded_show()))
  expect is_same_sound(queued(), plain_mix(sounds, 0, 30_500))
}

test "a browser that has no sound says so" {
  tab = open()
  Speaker.start.answer_next(false)
  tab.click("Play the show")
  expect tab.is_visible("This browser can’t make sound.") and tab.is_visible("Play the show")
}

// The bar that's lit, every two seconds from the middle of the first.
fn bars_heard(tab: BrowserTab, count: Int) -> List<Text> {
  listen(1s)
  List.filled_by(count, _ => {
    lit = tab.texts(css(".tile.sounding b")).join(" ")
    listen(2s)
    lit
  })
}

test "a join is auditioned with a bar more on each side, and the show keeps its place" {
  tab = open_phrase_show(165, [])
  tab.type("Playhead", "30")
  tab.click("Hear 3 → 2")
  expect bars_heard(tab, 5) == ["2", "3", "2", "3", ""]
  expect queued().size == 8 * 32_000 and tab.texts(css(".clock b")) == ["0:03.0"]
}

test "an audition plays the join itself, even if it's forbidden" {
  set_time_limit(120s)
  tab = open()
  tab.click("Forbid 1 → 4")
  tab.fire_event(css(".arc.forbidden"), "click")
  tab.click("Hear 1 → 4")
  listen(7s)
  sounds = score.music(phrase_show(125, []), Version { bars: [0, 3, 4], tempo: 12_000 }, 0, 0)
  expect is_same_sound(queued(), plain_mix(sounds, 0, 6_000))
}

test "an audition takes over from the show, and a second press stops it" {
  tab = open()
  tab.click("Play the show")
  listen(3s)
  tab.click("Hear 1 → 4")
  expect tab.is_visible("Play the show") and bars_heard(tab, 1) == ["1"]
  tab.click("Hear 1 → 4")
  expect tab.count(css(".sounding")) == 0 and tab.attribute("Hear 1 → 4", "aria-pressed") == "false"
}

test "a gap or a break is played from its start" {
  tab = open()
  tab.click("Gap 2")
  tab.click("Play from here")
  expect caption(tab) == "Bar 6"
  tab.press_in("Break 1", "enter")
  tab.click("Play from here")
  expect tab.texts(css(".clock b")) == ["0:08.5"]
}

test "while a break is played, the lamp is lit and the caption has its script" {
  tab = open_tab("/")
  tab.press_in("Break 1", "enter")
  expect tab.count(css(".lamp.lit")) == 0
  tab.click("Play from here")
  expect tab.count(css(".lamp.lit")) == 1
  expect caption(tab)
    == "“Good morning, Maple Street! You're listening to Radio Shed, live from the garden.”"
}

test "starting from the example that's open goes back to its start, and changes nothing" {
  tab = open_tab("/")
  tab.press_in("Break 2", "enter")
  tab.click("Play from here")
  expect tab.is_visible("Pause the show") and clock(tab) == 710
  start_from(tab, "The Breakfast Programme")
  listen(500ms)
  expect tab.is_visible("Play the show") and clock(tab) == 0
  expect tab.texts(css(".gap-panel h2")) == ["Gap 1"]
  expect tab.count(css(".toast")) == 0 and tab.is_disabled("Undo")
  tab.click("Start from…")
  expect tab.count(css("[role=menuitem]")) == Example.all.size

  // Any other show does get a message.
  tab.click("News on the Hour")
  expect tab.has_text(css(".toast"), "Opened “News on the Hour”.")
}

test "the band that's chosen is the one that plays" {
  tab = open_phrase_show(25, [])
  tab.type("Band", "Music box")
  tab.click("Play the show")
  listen(3s)
  show = Show { ..phrase_show(25, []), band: :music_box }
  expect queued() == Mixer(score.whole_show(Arrangement(show))).next_block(2_500)
}

test "the whole tune rings out, with its last bar lit, until that's undone" {
  set_time_limit(240s)
  tab = open_show(solo_show(0))
  tab.type("Ring out", "15")
  tab.click("Whole tune")
  listen(41s)
  expect tab.attribute("Whole tune", "aria-pressed") == "true"
    and tab.texts(css(".tile.sounding b")) == ["21"]
  listen(500ms)
  expect tab.attribute("Whole tune", "aria-pressed") == "false" and tab.count(css(".sounding")) == 0
  sounds = score.whole_show(Arrangement(solo_show(15)))
  expect queued().size == 41_500 * 32
  expect queued()[38_000 * 32..] == Mixer(sounds, from: 38_000).next_block(3_500)

  tab.click("Undo")
  expect tab.attribute("Ring out", "aria-valuetext") == "Off"
  tab.click("Whole tune")
  listen(40s)
  expect tab.attribute("Whole tune", "aria-pressed") == "false"
  expect queued().size == (41_500 + 40_000) * 32
}

test "bars that stop short of the last are auditioned as they are with Ring out off" {
  set_time_limit(120s)
  tab = open_show(solo_show(15))
  tab.click("These bars")
  listen(10s)
  sounds = score.music(solo_show(0), Version { bars: [0, 1, 2, 3], tempo: 12_600 }, 0, 0)
  expect is_same_sound(queued(), plain_mix(sounds, 0, 7_619))
}

test "a phrase or a join that reaches the last bar has the whole ring, though its gap has less" {
  set_time_limit(120s)
  var show = Show { ..phrase_show(85, []), ring_out: 20 }
  show.tune.forbid(Join { from: 1, to: 4 })
  tab = open_show(show)
  tab.click("Bar 5")
  tab.fire_event(css(".arc.forbidden"), "click")
  (button, version) = each(
    ("These bars", Version { bars: [4, 5], tempo: 12_000 }),
    ("Hear 2 → 5", Version { bars: [0, 1, 4, 5], tempo: 12_000 }),
  )

  tab.click(button)
  listen(11s)
  length = version.bars.size * 2_000 + 2_000
  expect is_same_sound(queued(), plain_mix(score.music(show, version, 0, 2_000), 0, length))
}
