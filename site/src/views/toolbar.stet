import icons { Icon }
import uploads
import widgets/menus
import ../rules/examples { Example }
import ../state/files
import ../state/recorder
import ../state/shelf
import ../state/studio
import ./words

pub view Toolbar() {
  <div class="row toolbar">
    <button
      class="ghost icon"
      aria-label="Undo"
      data-tip="Undo"
      disabled={not studio.can_undo}
      on.click={studio.undo_step()}
    >
      <Icon name={icons.undo_2}/>
    </button>
    <button
      class="ghost icon"
      aria-label="Redo"
      data-tip="Redo"
      disabled={not studio.can_redo}
      on.click={studio.redo_step()}
    >
      <Icon name={icons.redo_2}/>
    </button>
    <uploads.FileButton
      class="ghost"
      accept=".json"
      multiple={false}
      on.files={for file in value { files.open_file(file) }}
    >
      "Open"
    </uploads.FileButton>
    <button class="ghost" on.click={files.save()}>"Save"</button>
    <menus.Menu>
      view label() { <Icon name={icons.radio}/>"Start from…" }
      for example in Example.all {
        <menus.MenuItem on.click={shelf.open(example.show(), example.title)}>
          {example.title}
        </menus.MenuItem>
      }
      for index, show in shelf.earlier_shows key index {
        name = "Earlier show {index + 1}"
        <menus.MenuItem on.click={shelf.open(show, name)}>
          "{name} ({show.tune.bars.size.with_noun("bar", "bars")}, {words.minutes(show.timeline.length)})"
        </menus.MenuItem>
      }
    </menus.Menu>
    <button disabled={recorder.record.running} on.click={recorder.record()}>
      <Icon name={icons.download}/>
      if recorder.record.running {
        "Recording… {recorder.percent_recorded}%"
      } else {
        "Download WAV"
      }
    </button>
  </div>
}
