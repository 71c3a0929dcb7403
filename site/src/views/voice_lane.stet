// The announcer's breaks on the timeline, which are laid, moved and trimmed by dragging.
import icons { Icon }
import ../rules/gesture { Drag, Grip }
import ../rules/timeline { Break, Time }
import ../state/breaks
import ../state/selection
import ../state/studio
import ./half_typed { leave_field }
import ./pointer { Pointer, end_press }

// A press that moves fewer pixels than this is a click.
const drag_pixels = 4.0

// The part of a break that a press has landed on, while the event bubbles up to the lane.
var pressed_grip: Grip? = none

var pointer: Pointer? = none

// What the pointer took hold of. A break that's pressed is picked even if its drag is given up.
var held_grip: Grip? = none

fn time_at(x: F64, lane_width: F64) -> Time {
  length = studio.timeline.length
  (x / lane_width * F64(length)).round().to_int_clamped(0, length)
}

// This mustn't pick the break yet, for the reason that half_typed.stet gives.
fn press(event: PointerEvent) {
  on_break = @pressed_grip.take()
  if event.button != 0 or studio.gesture is not none { return }
  from = time_at(event.x, event.width)
  grip = on_break else Grip.new(studio.timeline.gap_at(from) else return)
  (@pointer, @held_grip) = (Pointer(event), grip)
  studio.hold(:drag(Drag { grip, from }))
}

fn follow(event: PointerEvent) {
  var held = copy @pointer else return
  if event.id != held.id { return }
  was_unsure = held.intent == :unsure
  held.follow(event)
  @pointer = held
  if held.intent != :drag { return }
  if was_unsure { await leave_field() }
  drag_to(held, event)
}

fn drag_to(held: Pointer, event: PointerEvent) {
  some(:drag(drag)) = studio.gesture else return
  if drag.to is none and held.shift(event).abs() < drag_pixels { return }
  studio.hold(:drag(Drag { ..drag, to: time_at(held.unscrolled_x(event), event.width) }))
  selection.pick_part(:talk(drag.grip.index()))
}

fn lift(event: PointerEvent) {
  lifted = end_press(edit @pointer, event) else return
  grip = @held_grip.take() else panic("a press on the lane always has a grip")
  if lifted.intent == :scroll { return studio.cancel_gesture() }
  if lifted.intent == :unsure {
    await leave_field()
    drag_to(lifted, event)
  }

  if studio.gesture is not none or grip is not :new(_) { selection.pick_part(:talk(grip.index())) }
  studio.finish_gesture()
}

fn give_up(event: PointerEvent) {
  if end_press(edit @pointer, event) is not none { studio.cancel_gesture() }
}

pub view VoiceLane() {
  <div
    id="voice-lane"
    class="voice-lane"
    role="group"
    aria-label="Announcer"
    tabindex="-1"
    on.pointerdown={press(event)}
    on.pointermove={await follow(event)}
    on.pointerup={await lift(event)}
    on.pointercancel={give_up(event)}
  >
    if studio.timeline.breaks.is_empty() {
      <p class="hint">"Drag here to give the announcer a turn."</p>
    }
    for index, talk in studio.timeline.breaks key index { <Talk index={index} talk={talk}/> }
  </div>
}

view Talk(index: Size, talk: Break) {
  live percent = 100.0 / F64(studio.timeline.length)

  fn press_key(event: KeyEvent) {
    if event.ctrl or event.meta or event.alt { return }
    step = if event.shift { 10 } else { 1 }
    match event.key {
      "ArrowLeft" => breaks.nudge(index, -step)
      "ArrowRight" => breaks.nudge(index, step)
      "Delete" | "Backspace" => breaks.remove(index)
      else => return
    }

    event.prevent_default()
  }

  <button
    class="plain talk"
    style.left="{F64(talk.start) * @percent}%"
    style.width="{F64(talk.length()) * @percent}%"
    aria-label="Break {index + 1}"
    aria-pressed={selection.part == :talk(index)}
    on.click={selection.pick_part(:talk(index))}
    on.keydown={press_key(event)}
    on.keyup={studio.close_step()}
    on.pointerdown={if @pressed_grip is none { @pressed_grip = :whole(index) }}
  >
    <span class="grip start" on.pointerdown={@pressed_grip = :start(index)}></span>
    <Icon name={icons.mic}/>
    <span class="script">{talk.words}</span>
    <span class="grip end" on.pointerdown={@pressed_grip = :end(index)}></span>
  </button>
}
