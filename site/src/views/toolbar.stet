import icons { Icon }
import widgets/menus
import widgets/toasts
import ../rules/examples { Example }
import ../rules/show { Show }
import ../state/studio

pub view Toolbar() {
  <div class="row toolbar">
    <button
      class="ghost icon"
      aria-label="Undo"
      data-tip="Undo"
      disabled={not studio.can_undo}
      on.click={studio.undo_step()}
    >
      <Icon name={icons.undo_2}/>
    </button>
    <button
      class="ghost icon"
      aria-label="Redo"
      data-tip="Redo"
      disabled={not studio.can_redo}
      on.click={studio.redo_step()}
    >
      <Icon name={icons.redo_2}/>
    </button>
    <menus.Menu>
      view label() { <Icon name={icons.radio}/>"Start from…" }
      for example in Example.all {
        <menus.MenuItem on.click={open(example.show(), example.title)}>
          {example.title}
        </menus.MenuItem>
      }
    </menus.Menu>
  </div>
}

fn open(show: Show, name: Str) {
  if show == studio.show { return }
  studio.change(it => it = copy show)
  toasts.show("Opened “{name}”. Undo brings back what you had.")
}
