// When one break is, and what's said in it.
import icons { Icon }
import widgets/toasts
import ../state/breaks
import ../state/player
import ../state/studio
import ./time_field { TimeField }
import ./words

pub view BreakPanel(index: Size) {
  live talk = studio.timeline.breaks[index]

  fn set_start(start: Int) {
    studio.change(it => it.timeline.slide(index, start))
    if @talk.start != start {
      toasts.show("The nearest it can start is {words.clock(@talk.start)}.")
    }
  }

  fn set_length(length: Int) {
    end = @talk.start + length
    studio.change(it => it.timeline.set_end(index, end))
    if @talk.end != end {
      toasts.show("The nearest it can last is {words.seconds(@talk.length())}.")
    }
  }

  <section class="panel beside" aria-label="The chosen break">
    <header>
      <h2>"Break {index + 1}"</h2>
      <button class="small ghost end" on.click={breaks.remove(index)}>
        <Icon name={icons.trash_2}/>"Delete break"
      </button>
      <button
        class="small ghost icon"
        aria-label="Play from here"
        data-tip="Play from here"
        on.click={player.play_show_from(@talk.start)}
      >
        <Icon name={icons.play}/>
      </button>
    </header>
    <div class="fields">
      <TimeField
        label="Starts at"
        tenths={@talk.start}
        subject={@talk}
        on.enter={set_start(value)}
      />
      <TimeField
        label="Lasts"
        tenths={@talk.length()}
        subject={@talk}
        on.enter={set_length(value)}
      />
    </div>
    <label>
      "What the announcer says"
      <textarea
        class="script"
        placeholder="The mumble follows your words and punctuation."
        maxlength="2000"
        value={@talk.words}
        on.input={studio.change(
          it => it.timeline.set_words(index, value),
          control: "words {index}",
        )}
        on.blur={studio.close_step()}
      ></textarea>
    </label>
  </section>
}
