// The show that's being made. Every change to it goes through here, to be saved and to be undone.
import storage
import extra/undo
import ../rules/arrangement { Arrangement }
import ../rules/examples { Example }
import ../rules/show { Show }

live saved = storage.slot("show", Example.breakfast.show(), on.outside_change: forget_history())

var history = undo.History<Show>.new(max_steps: 200)

// The control that made the latest step, for as long as its changes go on adding to that step.
var open_step: Text? = none

pub live show = @saved.value
pub live tune = @show.tune
pub live timeline = @show.timeline
pub live arranged = Arrangement(@show)
pub live can_undo = @history.can_undo()
pub live can_redo = @history.can_redo()

// A slider or a text field gives its name as `control`, so that all its changes are undone at once.
pub fn change(make_change: fn(edit Show), control: Str? = none) {
  var next = copy @saved.value
  make_change(edit next)
  if next == @saved.value { return }
  if control is none or control != @open_step { @history.record(@saved.value) }
  @saved.set(next)
  @open_step = control
}

pub fn close_step() { @open_step = none }

pub fn undo_step() {
  var next = copy @saved.value
  if @history.undo(edit next) { @saved.set(next) }
  close_step()
}

pub fn redo_step() {
  var next = copy @saved.value
  if @history.redo(edit next) { @saved.set(next) }
  close_step()
}

// Undo mustn't wipe out what another tab has done.
fn forget_history() {
  @history.clear()
  close_step()
}
