// The show that's being made. Every change to it goes through here, to be saved and to be undone.
import storage
import extra/undo
import ../rules/arrangement { Arrangement }
import ../rules/gesture { Gesture }
import ../rules/examples { Example }
import ../rules/joins
import ../rules/show { Show }

// `:unsent` outlasts a crash of the browser. A show that an earlier release left in `:local` stands
// in until the first change.
live inherited = storage.slot("show", Example.breakfast.show(), on.outside_change: forget_history())

live saved =
  storage.slot("show", @inherited.value, area: :unsent, on.outside_change: forget_history())

var history = undo.History<Show>.new(max_steps: 200)

// The control that made the latest step, for as long as its changes go on adding to that step.
var open_step: Text? = none

// A gesture shows as it goes, and is saved when it's let go.
pub var gesture: Gesture? = none

pub live saved_show = @saved.value
pub live show = with_gesture(@saved.value, @gesture)
pub live tune = @show.tune
pub live timeline = @show.timeline
pub live arranged = Arrangement(@show)
pub live gaps_by_join = @arranged.gaps_by_join()
pub live threshold = @show.threshold
pub live known_joins = joins.known(@tune, @threshold)
pub live is_unreadable = @saved.is_unreadable or (@saved.found is none and @inherited.is_unreadable)
pub live can_undo = @history.can_undo()
pub live can_redo = @history.can_redo()

// A slider or a text field gives its name as `control`, so that all its changes are undone at once.
pub fn change(make_change: fn(edit Show), control: Str? = none) {
  // A press that hasn't moved may only have been meant to leave a field, so it's given up, even if
  // it's a stroke that's drawn already. Any other gesture is kept, since the change's indexes and
  // times are those of the show as it's drawn.
  if @gesture is some(held) and not held.has_moved() { cancel_gesture() }
  var next = copy @show
  cancel_gesture()
  make_change(edit next)
  if next == @saved.value { return }
  if control is none or control != @open_step { @history.record(@saved.value) }
  @saved.set(next)
  @open_step = control
}

pub fn close_step() { @open_step = none }

pub fn undo_step() {
  cancel_gesture()
  var next = copy @saved.value
  if @history.undo(edit next) { @saved.set(next) }
  close_step()
}

pub fn redo_step() {
  cancel_gesture()
  var next = copy @saved.value
  if @history.redo(edit next) { @saved.set(next) }
  close_step()
}

// Undo mustn't wipe out what another tab has done.
fn forget_history() {
  cancel_gesture()
  @history.clear()
  close_step()
}

pub fn hold(gesture: Gesture) { @gesture = gesture }

pub fn finish_gesture() {
  finished = @gesture.take() else return
  change(it => finished.apply(edit it))
}

pub fn cancel_gesture() { @gesture = none }

fn with_gesture(take show: Show, gesture: Gesture?) -> Show {
  if gesture is some(held) and held.is_drawn() { held.apply(edit show) }
  show
}
