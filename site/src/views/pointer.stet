// A pointer that's down on a control that's dragged sideways. A finger may have landed there only
// to scroll the page, so it mustn't change anything until it has shown what it means.
import browser

// A browser starts to scroll before a finger has gone this far, which is 15 pixels in Chromium.
const waver_pixels = 16.0

// A finger that's lifted while this is `unsure` has made a tap, or a very short drag.
pub type Intent = unsure | drag | scroll

// `x` and `y` are where it went down in the window.
pub type Pointer { pub readonly id: Int, x: F64, y: F64, pub readonly intent: Intent }

// A pen can scroll as a finger does.
pub fn is_finger(event: PointerEvent) -> Bool { event.touch or event.pen }

// Whether a touchstart is from a finger that has landed to stop the page coasting, and so is no
// tap. The browser marks those as ones that can't be canceled. It would do the same to a tap that
// just misses its control, if `Page` didn't listen for touchstart all over.
pub fn stops_scrolling(touch: EventHandle) -> Bool { browser.event_of(touch)?.cancelable == false }

// A mouse leaves a half-typed field as it's pressed, which makes the entry. A finger leaves it only
// after a tap is over, and not at all for a drag. This does that now, and waits for the entry.
pub fn leave_field() {
  if document.active_element?.as<HTMLElement>() is some(field) { field.blur() }
  await next_draw()
}

pub fn Pointer.new(event: PointerEvent) -> Pointer {
  intent: Intent = if is_finger(event) { :unsure } else { :drag }
  Pointer { id: event.id, x: event.client_x, y: event.client_y, intent }
}

// How far it has gone to the right. It's measured in the window, since what's under it may scroll.
pub fn Pointer.shift(self, event: PointerEvent) -> F64 { event.client_x - @x }

pub fn Pointer.follow(edit self, event: PointerEvent) {
  (across, down) = (@shift(event).abs(), (event.client_y - @y).abs())
  if event.id != @id or @intent != :unsure or max(across, down) < waver_pixels { return }
  @intent = if across > down { :drag } else { :scroll }
}

// For when the browser says that it's scrolling or zooming.
pub fn Pointer.cancel(edit self) { @intent = :scroll }

fn intent_after(path: [(F64, F64)]) -> Intent {
  var finger = Pointer(PointerEvent { touch: true })
  for (client_x, client_y) in path { finger.follow(PointerEvent { client_x, client_y }) }
  finger.intent
}

test "a finger means what it does first, once it's more than a waver" {
  expect intent_after([(15.0, 0.0), (-15.0, 15.0)]) == :unsure
  expect intent_after([(0.0, 9.0), (-16.0, 9.0), (-16.0, 200.0)]) == :drag
  expect intent_after([(9.0, 0.0), (9.0, -16.0), (200.0, -16.0)]) == :scroll
  expect intent_after([(20.0, 20.0)]) == :scroll
}
