// Opens another show in place of the one that's being made, and keeps that one to go back to.
import storage
import widgets/toasts
import ../rules/examples { Example }
import ../rules/show { Show }
import ./player
import ./selection
import ./studio

const most_earlier_shows = 10

// The shows that were replaced by opening another, newest first. Undo doesn't outlast a reload.
live kept = storage.slot("earlier shows", List<Show>(), area: :unsent)
pub live earlier_shows = @kept.value

pub fn open(show: Show, name: Str) {
  player.stop()
  player.seek(0)
  selection.start_over()
  if show == studio.show { return }
  set_aside(studio.show)
  studio.change(it => it = copy show)
  toasts.show("Opened “{name}”. Undo brings back what you had.")
}

// An example that hasn't been changed is in the menu already.
fn set_aside(show: Show) {
  if Example.all.any(example => example.show() == show) { return }
  @kept.change(shows => {
    shows.retain(other => other != show)
    shows.insert(0, show)
    shows.truncate(most_earlier_shows)
  })
}
