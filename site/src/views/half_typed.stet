// Why a time that's half typed goes to its own break.
//
// A field makes its entry when it's left, to whichever break the panel has by then. So it has to be
// left before a press on the lane picks another break, or lays one and so renumbers the rest.
//
// 1. A press does neither as it goes down. Until the pointer moves or is lifted, the lane picks no
//    break, and the show is drawn without the drag (`Gesture.is_drawn`).
// 2. The field is left in that pause. A mouse does that just after it's pressed. A finger would do
//    it too late or never, so the lane calls `leave_field` as soon as it knows that it's no scroll.
// 3. The entry is a change like any other, so `studio.change` gives up the press, which hasn't
//    moved. That press may still pick a break, but it lays or moves none.
// 4. If the break changes in some other way, as it may from another tab, there's no telling whether
//    it's still the same one. So its fields drop what was typed (`TimeField`'s `subject`).
import browser

// Leaves whichever field has the focus, and waits for its entry to be made.
pub fn leave_field() {
  if document.active_element?.as<HTMLElement>() is some(field) { field.blur() }
  await next_draw()
}
