// A slider for one of the show's settings, which a finger can scroll the page from.
import ../state/studio
import ./pointer { Pointer, is_finger, stops_scrolling }

pub view Slider(
  label: Str,
  hint: Str,
  reading: Str,
  min: Int,
  max: Int,
  number: Int,
  on.slide: Int,
) {
  // This is only ever a finger. A mouse or a key sets the slider at once.
  var pointer: Pointer? = none

  // The browser sets a slider as soon as it's touched. That number waits here, until the finger is
  // lifted or goes sideways.
  var waiting: Int? = none

  fn press(event: PointerEvent) {
    @pointer = if is_finger(event) { Pointer(event) } else { none }
    @waiting = none
  }

  fn set(to: Int) {
    if @pointer is none or @pointer?.intent == :drag { on.slide(to) } else { @waiting = to }
  }

  fn follow(event: PointerEvent) {
    if edit @pointer is some(held) { held.follow(event) }
    if @pointer?.intent == :drag and @waiting.take() is some(to) { on.slide(to) }
  }

  // Unlike on the other controls, this doesn't end the press. The browser may go on setting
  // the slider for as long as the finger is down, and those numbers have to be ignored too.
  fn give_up() {
    if edit @pointer is some(held) { held.cancel() }
  }

  // A press ends at the first of three events. That's pointerup as a rule, and a pen may send
  // nothing else. After a pointercancel there's none, so it's touchend, or touchcancel if the touch
  // is interrupted. Without those two, the keys would be ignored after a swipe. They have no
  // pointer's id, so this can't use `end_press`.
  fn lift() {
    lifted = @pointer.take() else return
    if lifted.intent == :unsure and @waiting is some(to) { on.slide(to) }
    studio.close_step()
  }

  <label class="slider">
    <span>{label}</span>
    <span class="reading">{reading}</span>
    <input
      type="range"
      aria-label={label}
      aria-valuetext={reading}
      min={min}
      max={max}
      value={number}
      on.input={set(value)}
      on.change={studio.close_step()}
      on.pointerdown={press(event)}
      on.pointermove={follow(event)}
      on.pointerup={lift()}
      on.pointercancel={give_up()}
      on.touchstart={if stops_scrolling(event.handle) { give_up() }}
      on.touchend={lift()}
      on.touchcancel={lift()}
    />
    <small>{hint}</small>
  </label>
}
