// A pointer that's down on a control that's dragged sideways. Four controls keep one, in a var
// named `pointer`. It goes down in their `press`, moves in `follow` and comes up in `lift`, unless
// the browser takes it over, which is `give_up`. A finger may have landed there only to scroll the
// page, and the controls deal with that differently on purpose.
//
// - The announcer's lane waits for a finger's `Intent`, since even a drag that's later given up
//   would stop the playback.
// - A slider waits for it too. The browser does the dragging there, so a mouse isn't kept at all.
// - The piano roll doesn't wait, since a note is shown and sounded as soon as it's touched. The
//   stroke is given up if the browser goes on to scroll.
// - The ruler doesn't wait, since the playhead isn't part of the show. It keeps its pointer only to
//   hold the timeline still.
import browser

// A browser starts to scroll before a finger has gone this far, which is 15 pixels in Chromium.
const waver_pixels = 16.0

// A finger that's lifted while this is `unsure` has made a tap, or a very short drag.
pub type Intent = unsure | drag | scroll

// It went down at (`window_x`, `window_y`), which was `control_x` from its control's left edge.
pub type Pointer {
  pub readonly id: Int,
  window_x: F64,
  window_y: F64,
  control_x: F64,
  pub readonly intent: Intent,
}

// A pen can scroll as a finger does.
pub fn is_finger(event: PointerEvent) -> Bool { event.touch or event.pen }

// Whether a touchstart is from a finger that has landed to stop the page coasting, and so is no
// tap. The browser marks those as ones that can't be canceled.
pub fn stops_scrolling(touch: EventHandle) -> Bool { browser.event_of(touch)?.cancelable == false }

pub fn Pointer.new(event: PointerEvent) -> Pointer {
  Pointer {
    id: event.id,
    window_x: event.client_x,
    window_y: event.client_y,
    control_x: event.x,
    intent: if is_finger(event) { :unsure } else { :drag },
  }
}

// Takes away a control's pointer and returns it, unless the event is from some other pointer.
pub fn end_press(edit pointer: Pointer?, event: PointerEvent) -> Pointer? {
  if event.id == pointer?.id { pointer.take() } else { none }
}

// How far it has gone to the right. It's measured in the window, since what's under it may scroll.
pub fn Pointer.shift(self, event: PointerEvent) -> F64 { event.client_x - @window_x }

// How far it would be from its control's left edge, if nothing had scrolled since it went down.
pub fn Pointer.unscrolled_x(self, event: PointerEvent) -> F64 { @control_x + @shift(event) }

pub fn Pointer.follow(edit self, event: PointerEvent) {
  (across, down) = (@shift(event).abs(), (event.client_y - @window_y).abs())
  if event.id != @id or @intent != :unsure or max(across, down) < waver_pixels { return }
  @intent = if across > down { :drag } else { :scroll }
}

// For when the browser says that it's scrolling or zooming.
pub fn Pointer.cancel(edit self) { @intent = :scroll }

fn intent_after(path: [(F64, F64)]) -> Intent {
  var finger = Pointer(PointerEvent { touch: true })
  for (client_x, client_y) in path { finger.follow(PointerEvent { client_x, client_y }) }
  finger.intent
}

test "a finger means what it does first, once it's more than a waver" {
  expect intent_after([(15.0, 0.0), (-15.0, 15.0)]) == :unsure
  expect intent_after([(0.0, 9.0), (-16.0, 9.0), (-16.0, 200.0)]) == :drag
  expect intent_after([(9.0, 0.0), (9.0, -16.0), (200.0, -16.0)]) == :scroll
  expect intent_after([(20.0, 20.0)]) == :scroll
}

test "a press is ended only by its own pointer" {
  var pointer: Pointer? = Pointer(PointerEvent { id: 2 })
  expect end_press(edit pointer, PointerEvent { id: 3 }) is none and pointer is not none
  expect end_press(edit pointer, PointerEvent { id: 2 })?.id == 2 and pointer is none
}
