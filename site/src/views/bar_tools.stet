// What can be done to the chosen bar as a whole.
import icons { Icon }
import ../rules/bar { Bar }
import ../rules/notation
import ../rules/tune { BarIndex, max_bars }
import ../state/selection
import ../state/studio

var copied: Bar? = none

pub view BarTools() {
  live index = selection.bar
  live bar = studio.tune.bars[@index]
  live room = max_bars - studio.tune.bars.size
  live phrase_size = selection.phrase.1 - selection.phrase.0 + 1

  <MelodyField key={@index} index={@index} bar={@bar}/>
  <div class="row tools" role="group" aria-label="Bar {@index + 1}’s tools">
    <button
      class="small"
      disabled={@index == studio.tune.ending}
      on.click={studio.change(it => it.tune.mark_ending(@index))}
    >
      <Icon name={icons.flag_triangle_right}/>"Start the ending here"
    </button>
    <button
      class="small"
      disabled={@index == 0 or @index >= studio.tune.ending}
      on.click={studio.change(it => it.tune.toggle_mark(@index))}
    >
      <Icon name={icons.log_in}/>
      if @index == 0 {
        "Always a cue"
      } else if studio.tune.marks.has(@index) {
        "Unmark the cue"
      } else {
        "Mark as a cue"
      }
    </button>
    <button
      class="small"
      disabled={@room == 0}
      on.click={insert(@index + 1, [Bar(chord: @bar.chord)])}
    >
      <Icon name={icons.plus}/>"Add a bar"
    </button>
    <button class="small" disabled={@room < @phrase_size} on.click={repeat_phrase()}>
      <Icon name={icons.repeat}/>"Repeat these bars"
    </button>
    <button class="small ghost" on.click={@copied = @bar}>"Copy"</button>
    <button
      class="small ghost"
      disabled={@copied is none}
      on.click={replace_bar(@copied else return)}
    >
      "Paste"
    </button>
    <button
      class="small ghost"
      disabled={@bar.notes.is_empty()}
      on.click={replace_bar(Bar(chord: @bar.chord))}
    >
      "Clear"
    </button>
    <button class="small ghost" disabled={studio.tune.bars.size == 1} on.click={remove_bar()}>
      "Delete bar"
    </button>
    if @room == 0 {
      <p class="hint end">"A tune has at most {max_bars} bars."</p>
    }
  </div>
}

// Each keystroke that leaves a good melody changes the bar.
view MelodyField(index: BarIndex, bar: Bar) {
  var typed: Text? = none
  var advice: Text? = none
  var typed_bar: Bar? = none

  // If something else changes the bar, the next keystroke mustn't write the old melody back.
  task follow_bar {
    restart on bar

    if bar != @typed_bar { forget_typing() }
  }

  fn forget_typing() { (@typed, @advice, @typed_bar) = (none, none, none) }

  fn read(text: Str) {
    @typed = text
    written = notation.read_melody(text, bar.chord) catch mistake {
      @advice = mistake.advice()
      return
    }

    (@advice, @typed_bar) = (none, written)
    studio.change(it => it.tune.set_bar(index, written), control: "melody")
  }

  fn leave() {
    forget_typing()
    studio.close_step()
  }

  <label class="melody">
    <span>"Or type bar {index + 1}"</span>
    <input
      aria-label="Melody"
      aria-describedby="melody-advice"
      aria-invalid={@advice is not none}
      autocapitalize="off"
      autocomplete="off"
      spellcheck="false"
      value={@typed else notation.write_melody(bar)}
      on.input={read(value)}
      on.blur={leave()}
    />
    <small id="melody-advice" class.danger={@advice is not none}>
      {@advice else "Eight steps: a note such as F#5, a dash to hold it, or a dot to rest."}
    </small>
  </label>
}

fn replace_bar(bar: Bar) { studio.change(it => it.tune.set_bar(selection.bar, bar)) }

// The copy goes after the phrase, or before it if the phrase reaches the ending. So the ending
// grows only if the phrase begins after its mark.
fn repeat_phrase() {
  (first, last) = selection.phrase
  insert(
    if last < studio.tune.ending { last + 1 } else { first },
    studio.tune.bars[first..=last].list(),
  )
}

fn insert(at: BarIndex, bars: List<Bar>) {
  studio.change(it => for offset, bar in bars { it.insert_bar(at + offset, bar) })
  selection.pick_bar(at)
  selection.pick_join(none)
}

fn remove_bar() {
  studio.change(it => it.remove_bar(selection.bar))
  selection.pick_join(none)
}
