// The phrase that has the chosen bar in it, with each bar's chord and notes.
import icons { Icon }
import ../rules/bar { Bar, Quality, Tone }
import ../rules/notation
import ../rules/tune { BarIndex }
import ../rules/version { Version }
import ../state/player
import ../state/selection
import ../state/studio
import ./bar_tools { BarTools }
import ./colors { bar_hue }
import ./hear_button { HearButton }
import ./piano_roll { PianoRoll }
import ./words

pub view Editor() {
  live last = studio.tune.bars.size - 1
  live tempo = studio.show.pace.written()

  <section class="panel" aria-label="The tune’s notes">
    <header>
      <h2>"Write the tune"</h2>
      <div class="row pager">
        <button
          class="small ghost icon"
          aria-label="Earlier bars"
          disabled={selection.phrase.0 == 0}
          on.click={selection.pick_bar(selection.phrase.0 - 1)}
        >
          <Icon name={icons.chevron_left}/>
        </button>
        <span class="hint">
          "{words.bar_range(selection.phrase.0, selection.phrase.1)} of {studio.tune.bars.size.with_noun("bar", "bars")}"
        </span>
        <button
          class="small ghost icon"
          aria-label="Later bars"
          disabled={selection.phrase.1 == @last}
          on.click={selection.pick_bar(selection.phrase.1 + 1)}
        >
          <Icon name={icons.chevron_right}/>
        </button>
      </div>
      <div class="row end">
        <HearButton
          label="These bars"
          excerpt={Version {
            bars: version.run(selection.phrase.0, selection.phrase.1),
            tempo: @tempo,
          }}
        />
        <HearButton
          label="Whole tune"
          excerpt={Version { bars: version.run(0, @last), tempo: @tempo }}
        />
      </div>
    </header>
    <div class="phrase">
      for index in selection.phrase.0..=selection.phrase.1 {
        <BarColumn index={index} bar={studio.tune.bars[index]}/>
      }
    </div>
    <p class="hint">
      "Click to add a note, drag sideways to hold it, and click it again to take it out. The tinted rows suit the chord."
    </p>
    <BarTools/>
  </section>
}

view BarColumn(index: BarIndex, bar: Bar) {
  fn set_root(root: Tone) { change_bar(index, it => it.chord.root = root) }

  fn set_quality(quality: Quality) { change_bar(index, it => it.chord.quality = quality) }

  <div
    class="column"
    class.chosen={index == selection.bar}
    class.sounding={player.place?.bar == index}
    style.--hue={bar_hue(studio.tune, index)}
  >
    <button
      class="plain title"
      aria-label="Pick bar {index + 1}"
      on.click={selection.pick_bar(index)}
    >
      "Bar {index + 1}"
      if index >= studio.tune.ending { <i>"ending"</i> }
    </button>
    <PianoRoll index={index} bar={bar}/>
    <div class="chord">
      <select
        aria-label="Chord of bar {index + 1}"
        value={bar.chord.root}
        on.change={set_root(value)}
      >
        for tone, name in notation.tone_names key tone { <option value={tone}>{name}</option> }
      </select>
      <select
        aria-label="Kind of chord in bar {index + 1}"
        value={bar.chord.quality}
        on.change={set_quality(value)}
      >
        for quality in Quality.all { <option value={quality.name}>{quality.title}</option> }
      </select>
    </div>
  </div>
}

fn change_bar(index: BarIndex, make_change: fn(edit Bar)) {
  var bar = copy studio.tune.bars[index]
  make_change(edit bar)
  studio.change(it => it.tune.set_bar(index, bar))
}
