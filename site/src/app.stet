import widgets/shortcuts
import widgets/toasts
import widgets/tooltips
import ./state/selection
import ./state/studio
import ./views/gap_panel { GapPanel }
import ./views/schedule { Schedule }
import ./views/toolbar { Toolbar }
import ./views/verdict { Verdict }

type Command = undo | redo

const commands: List<shortcuts.Command<Command>> = [
  shortcuts.Command { id: :undo, label: "Undo", keys: "mod+z" },
  shortcuts.Command { id: :redo, label: "Redo", keys: "mod+shift+z" },
]

fn run(command: Command) {
  match command {
    :undo => studio.undo_step()
    :redo => studio.redo_step()
  }
}

view Page() {
  var listener = shortcuts.Listener()

  <div class="studio dark" on.keydown={if @listener.press(event, commands) is some(id) { run(id) }}>
    <header class="masthead">
      <hgroup>
        <h1>"Between the Announcer’s Words"</h1>
        <p>
          "Write a tune and mark where you’ll talk. The band repeats and skips bars to finish just in time."
        </p>
      </hgroup>
      <Toolbar/>
    </header>
    <main>
      <section class="panel" aria-label="The show">
        <Schedule/>
        <Verdict/>
      </section>
      if selection.part is :gap(index) { <GapPanel index={index}/> }
    </main>
    <toasts.ToastList/>
    <tooltips.Tooltips/>
  </div>
}
