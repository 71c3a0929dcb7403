import icons { Icon }
import widgets/shortcuts
import widgets/toasts
import widgets/tooltips
import ./state/breaks
import ./state/files
import ./state/player
import ./state/recorder
import ./state/selection
import ./state/speaker { Speaker, WebAudio }
import ./state/studio
import ./views/break_panel { BreakPanel }
import ./views/editor { Editor }
import ./views/gap_panel { GapPanel }
import ./views/join_table { JoinTable }
import ./views/pointer { stops_scrolling }
import ./views/schedule { Schedule }
import ./views/settings { Settings }
import ./views/toolbar { Toolbar }
import ./views/transport { Transport }
import ./views/tune_map { TuneMap }

with Speaker = WebAudio {}

// `play` stops at any change to the show. Music that went around it could play on into a join that
// has been forbidden. package.stet keeps any other file from going around the speaker.
claim never uses Speaker.queue except [player.play, player.sound_note]

// `record` stops at any change too. A recording that went around it could have a join that has been
// forbidden since it was begun.
claim never uses Files.download except [recorder.record, files.save]

type Command = play | undo | redo | cancel

const commands: List<shortcuts.Command<Command>> = [
  shortcuts.Command { id: :play, label: "Play or pause", keys: "p" },
  shortcuts.Command { id: :undo, label: "Undo", keys: "mod+z" },
  shortcuts.Command { id: :redo, label: "Redo", keys: "mod+shift+z" },
  shortcuts.Command { id: :cancel, label: "Give up a drag", keys: "escape" },
]

fn run(command: Command) {
  match command {
    :play => player.toggle_show()
    :undo => studio.undo_step()
    :redo => studio.redo_step()
    :cancel => studio.cancel_gesture()
  }
}

// A finger that lands to stop the page coasting is no tap, so this gives up what it began on the
// lane or the piano roll. The whole page listens, and not just those two, since a tap that lands
// beside every listener would be taken for such a finger, and a near miss of a control would be
// lost.
fn give_up_if_coasting(touch: EventHandle) {
  if stops_scrolling(touch) { studio.cancel_gesture() }
}

view Page() {
  var listener = shortcuts.Listener()

  <div
    class="studio dark"
    on.keydown={if @listener.press(event, commands) is some(id) { run(id) }}
    on.touchstart={give_up_if_coasting(event.handle)}
  >
    <header class="masthead">
      <hgroup>
        <h1>"Between the Announcer’s Words"</h1>
        <p>
          "Write a tune and mark where you’ll talk. The band repeats and skips bars to finish just in time."
        </p>
      </hgroup>
      <Toolbar/>
    </header>
    <main>
      if studio.is_unreadable {
        <p class="alert warning whole" role="alert">
          "The show that was kept in this browser couldn’t be read, so this is a different one."
        </p>
      }
      <section class="panel whole" aria-label="The show">
        <Transport/>
        <Schedule/>
        <footer class="row">
          <button class="small" on.click={breaks.add()}>
            <Icon name={icons.mic}/>"Add a break"
          </button>
          <p class="hint">
            "Drag along the announcer’s lane to lay a break. Drag a break, or its edges, and the music refits."
          </p>
        </footer>
      </section>
      match selection.part {
        :gap(index) => <GapPanel index={index}/>
        :talk(index) => <BreakPanel key={index} index={index}/>
      }
      <TuneMap/>
      <Editor/>
      <Settings/>
      <JoinTable/>
    </main>
    <toasts.ToastList/>
    <tooltips.Tooltips/>
  </div>
}
