import json
import test_tabs { BrowserTab, css, open_blank_tab, open_tab, wait }
import ./rules/examples { Example }
import ./rules/notation
import ./rules/pace { Pace }
import ./rules/show { RingOut, Show }
import ./rules/sketch
import ./rules/timeline { Span, Time, Timeline }
import ./sound/score { Sound }
import ./sound/synth
import ./state/speaker { Speaker }

// It plays in step with the test's clock.
pub data FakeSpeaker { started_ms: Int = 0 }

pub FakeSpeaker is Speaker {
  fn start(edit self) -> Bool {
    @started_ms = Clock.now().ms()
    true
  }

  fn queue(self, _samples: [F32]) {}

  fn heard(self) -> Int { Clock.now().ms() - @started_ms }

  fn stop(self) {}
}

// A show that's easy to work out by hand. Its bars take two seconds each, bars 3 and 4 are copies
// of bars 1 and 2, and bar 6 is the ending. Its only joins are 1 → 4, 2 → 1 and 3 → 2.
pub fn phrase_show(length: Time, breaks: [(Time, Time)]) -> Show {
  (call, answer) = ("C C5 - - -", "F# . . . . C5 - - -")
  tune = sketch.tune([call, answer, call, answer, "D . D4 . D4", "Ab C6 . C6 . C6"], 5)
  var timeline = Timeline(length)
  for gap, (start, end) in breaks { _ = timeline.lay(gap, Span { start, end }) }
  Show { tune, pace: Pace { bpm: 120 }, timeline, threshold: 90 }
}

// Seven gaps, which have bars 1, 4, 5 and 6, the ending, nothing, a flag, the ending twice more,
// and 1, 4, 5 and 6 hurried.
pub fn crowded_show() -> Show {
  phrase_show(305, [(85, 95), (120, 130), (130, 140), (145, 155), (180, 190), (215, 225)])
}

// The Breakfast Programme with no breaks. Its one gap plays bars 1 to 21 in 40 of its 42 seconds.
pub fn solo_show(ring_out: RingOut) -> Show {
  var show = Example.breakfast.show()
  (show.timeline, show.pace.silence, show.ring_out) = (Timeline(420), 30, ring_out)
  show
}

// The samples of a stretch of a score, made the plain way. It's the mixer's model.
pub fn plain_mix(sounds: [Sound], from_ms: Int, to_ms: Int) -> List<F64> {
  var sums = List.filled((to_ms - from_ms) * 32, 0.0)
  for sound in sounds {
    for i, sample in synth.render(sound) {
      at = (sound.start - from_ms) * 32 + i
      if 0 <= at < sums.size { sums[at] += sample }
    }
  }

  sums.map(sum => (sum * 0.7).tanh())
}

// They may differ by an F32's rounding, and by the order in which the sounds were added.
pub fn is_same_sound(samples: [F32], model: [F64]) -> Bool {
  if samples.size != model.size { return false }
  for i, sample in samples {
    if not ((F64(sample) - model[i]).abs() < 0.000_001) { return false }
  }

  true
}

// The page takes this for another tab's change.
pub fn store_show(tab: BrowserTab, show: Show) { tab.store(:unsent, "show", json.encode(show)) }

pub fn open_show(show: Show) -> BrowserTab {
  tab = open_tab("/")
  store_show(tab, show)
  tab.reload()
  tab
}

pub fn open_phrase_show(length: Time, breaks: [(Time, Time)]) -> BrowserTab {
  open_show(phrase_show(length, breaks))
}

// The Breakfast Programme, freshly loaded on a touch screen.
pub fn open_by_touch(width: Int) -> BrowserTab {
  tab = open_blank_tab()
  tab.add_touch_screen()
  tab.resize(width, 800)
  tab.visit("/")
  tab
}

// The bars that the timeline draws in a gap, which is counted from 1.
pub fn bars_in(tab: BrowserTab, gap: Int) -> Text {
  tab.texts(css("[aria-label='Gap {gap}'] .block")).join(" ")
}

pub fn start_from(tab: BrowserTab, example: Str) {
  tab.click("Start from…")
  tab.click(example)
}

pub fn saved_show(tab: BrowserTab) -> Show {
  json.decode<Show>(tab.stored(:unsent, "show") else panic("nothing was saved"))
}

pub fn saved_breaks(tab: BrowserTab) -> List<(Int, Int)> {
  saved_show(tab).timeline.breaks.map(talk => (Int(talk.start), Int(talk.end)))
}

pub fn enter(tab: BrowserTab, field: Str, text: Str) {
  tab.type(field, text)
  tab.press("enter")
}

// The fake speaker's clock moves only at the end of a wait. So this waits in steps that are shorter
// than what's queued, and then gives the page a moment more to notice.
pub fn listen(time: Duration) {
  for _ in 0..time.ms() / 500 { wait(500ms) }
  wait(25ms)
}

// Bars are counted from 1 here, as on the page.
pub fn saved_melody(tab: BrowserTab, bar: Int) -> Text {
  notation.write_melody(saved_show(tab).tune.bars[bar - 1])
}

// These need a show whose first gap takes the join 1 → 4, a break, and a step to undo.
pub type Change =
  | forbid
  | melody
  | chord
  | ending
  | cue
  | opening
  | tempo
  | ring_out
  | roughest
  | band
  | nudge
  | undo
  | other_tab

pub fn make_change(tab: BrowserTab, change: Change) {
  match change {
    :forbid => tab.click("Forbid 1 → 4")
    :melody => tab.click("Clear")
    :chord => tab.type("Chord of bar 1", "A")
    :ending => tab.click("Start the ending here")
    :cue => use_bar_tool(tab, 2, "Mark as a cue")
    :opening => tab.type("Opening", "Somewhere new")
    :tempo => tab.type("Tempo", "121")
    :ring_out => tab.type("Ring out", "5")
    :roughest => tab.type("Roughest join", "100")
    :band => tab.type("Band", "Music box")
    :nudge => tab.press_in("Break 1", "left")
    :undo => tab.click("Undo")
    :other_tab => open_tab("/").click("Forbid 1 → 4")
  }
}

// The bars that the tune's map shows as cues.
pub fn cues_in(tab: BrowserTab) -> Text { tab.texts(css(".tile.cue b")).join(" ") }

// The bar is counted from 1.
pub fn use_bar_tool(tab: BrowserTab, bar: Int, tool: Str) {
  tab.click("Bar {bar}")
  tab.click(tool)
}

// What a gap's panel says that it plays, as in "1–2, 19–21 at 126 bpm".
pub fn music_in(tab: BrowserTab, gap: Int) -> Text {
  tab.click("Gap {gap}")
  facts = tab.texts(css(".facts dd"))
  route = facts[0].cut_text(": ").1 else panic("it should say how many bars")
  "{route} at {facts[1].cut(',').0}"
}

// Picks a gap on the timeline, whether or not it's flagged.
pub fn pick_gap(tab: BrowserTab, gap: Int) {
  tab.click(css(".gap:is([aria-label='Gap {gap}'], [aria-label^='Gap {gap},'])"))
}

pub fn choose_opening(tab: BrowserTab, gap: Int, opening: Str) {
  pick_gap(tab, gap)
  tab.type("Opening", opening)
}

pub fn opening_of(tab: BrowserTab, gap: Int) -> Text {
  pick_gap(tab, gap)
  tab.value("Opening")
}
