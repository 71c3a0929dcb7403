// Each kind of change that has to stop the playback or a recording.
import test_tabs { BrowserTab, open_tab }
import ./steps { use_bar_tool }

// These need a show whose first gap takes the join 1 → 4, a break, and a step to undo.
pub type Change =
  | forbid
  | melody
  | chord
  | ending
  | cue
  | opening
  | tempo
  | ring_out
  | roughest
  | band
  | nudge
  | undo
  | other_tab

pub fn make_change(tab: BrowserTab, change: Change) {
  match change {
    :forbid => tab.click("Forbid 1 → 4")
    :melody => tab.click("Clear")
    :chord => tab.type("Chord of bar 1", "A")
    :ending => tab.click("Start the ending here")
    :cue => use_bar_tool(tab, 2, "Mark as a cue")
    :opening => tab.type("Opening", "Somewhere new")
    :tempo => tab.type("Tempo", "121")
    :ring_out => tab.type("Ring out", "5")
    :roughest => tab.type("Roughest join", "100")
    :band => tab.type("Band", "Music box")
    :nudge => tab.press_in("Break 1", "left")
    :undo => tab.click("Undo")
    :other_tab => open_tab("/").click("Forbid 1 → 4")
  }
}
