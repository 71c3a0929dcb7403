import icons { Icon }
import widgets/menus
import ../rules/examples { Example }
import ../state/files
import ../state/studio

pub view Toolbar() {
  <div class="row toolbar">
    <button
      class="ghost icon"
      aria-label="Undo"
      data-tip="Undo"
      disabled={not studio.can_undo}
      on.click={studio.undo_step()}
    >
      <Icon name={icons.undo_2}/>
    </button>
    <button
      class="ghost icon"
      aria-label="Redo"
      data-tip="Redo"
      disabled={not studio.can_redo}
      on.click={studio.redo_step()}
    >
      <Icon name={icons.redo_2}/>
    </button>
    <OpenButton/>
    <button class="ghost" on.click={files.save()}>"Save"</button>
    <menus.Menu>
      view label() { <Icon name={icons.radio}/>"Start from…" }
      for example in Example.all {
        <menus.MenuItem on.click={files.open(example.show(), example.title)}>
          {example.title}
        </menus.MenuItem>
      }
    </menus.Menu>
    <button disabled={files.record.running} on.click={files.record()}>
      <Icon name={icons.download}/>
      if files.record.running { "Recording… {files.percent_recorded}%" } else { "Download WAV" }
    </button>
  </div>
}

view OpenButton() {
  // A new key replaces the field, so that the same file can be chosen again.
  var files_chosen = 0

  <label class="button ghost open">
    "Open"
    <input
      type="file"
      class="sr-only"
      accept=".json,application/json"
      key={@files_chosen}
      on.change={
        for file in event.files { files.open_file(file) }
        @files_chosen += 1
      }
    />
  </label>
}
