// Changes to the breaks that are made by a button or a key.
import widgets/toasts
import ../rules/gesture { usual_break }
import ../rules/timeline { shortest_break }
import ./selection
import ./studio

// Lays a break in the chosen gap, or else in the longest one.
pub fn add() {
  studio.cancel_gesture()
  index = gap_to_split()
  gap = studio.timeline.gap(index)
  if gap.length() < shortest_break {
    return toasts.show("There’s no room for another break. Make the show longer first.")
  }

  span = studio.arranged.place_for_break(index, min(usual_break, gap.length()))
  studio.change(it => _ = it.timeline.lay(index, span))
  selection.pick_part(:talk(index))
}

fn gap_to_split() -> Size {
  lengths = List.filled_by(studio.timeline.breaks.size + 1, i => studio.timeline.gap(i).length())
  if selection.part is :gap(index) and lengths[index] >= shortest_break { return index }
  lengths.find_where(length => length == lengths.max()) else panic("a show always has a gap")
}

pub fn nudge(index: Size, tenths: Int) {
  if studio.gesture is not none { return }
  start = studio.timeline.breaks[index].start + tenths
  studio.change(it => it.timeline.slide(index, start), control: "nudge")
  selection.pick_part(:talk(index))
}

pub fn remove(index: Size) {
  if studio.gesture is not none { return }
  studio.change(it => it.timeline.remove(index))
  selection.pick_part(:gap(index))
  Window.focus("voice-lane")
}
