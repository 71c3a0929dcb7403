// What the page shows, and what it has saved. Bars and gaps are counted from 1.
import json
import test_tabs { BrowserTab, css }
import ./steps { pick_gap }
import ../rules/notation
import ../rules/show { Show }

// The bars that the timeline draws in a gap.
pub fn bars_in(tab: BrowserTab, gap: Int) -> Text {
  tab.texts(css("[aria-label='Gap {gap}'] .block")).join(" ")
}

// What a gap's panel says that it plays, as in "1–2, 19–21 at 126 bpm".
pub fn music_in(tab: BrowserTab, gap: Int) -> Text {
  tab.click("Gap {gap}")
  facts = tab.texts(css(".facts dd"))
  route = facts[0].cut_text(": ").1 else panic("it should say how many bars")
  "{route} at {facts[1].cut(',').0}"
}

pub fn opening_of(tab: BrowserTab, gap: Int) -> Text {
  pick_gap(tab, gap)
  tab.value("Opening")
}

// The bars that the tune's map shows as cues.
pub fn cues_in(tab: BrowserTab) -> Text { tab.texts(css(".tile.cue b")).join(" ") }

pub fn saved_show(tab: BrowserTab) -> Show {
  json.decode<Show>(tab.stored(:unsent, "show") else panic("nothing was saved"))
}

pub fn saved_breaks(tab: BrowserTab) -> List<(Int, Int)> {
  saved_show(tab).timeline.breaks.map(talk => (Int(talk.start), Int(talk.end)))
}

pub fn saved_melody(tab: BrowserTab, bar: Int) -> Text {
  notation.write_melody(saved_show(tab).tune.bars[bar - 1])
}

// The clock, in tenths of a second.
pub fn clock(tab: BrowserTab) -> Int {
  (minutes, seconds) = tab.texts(css(".clock b"))[0].replace(".", "").cut(':')
  (minutes.to_int() else panic("no minutes")) * 600 + (seconds?.to_int() else panic("no seconds"))
}

pub fn caption(tab: BrowserTab) -> Text { tab.texts(css(".caption"))[0] }
