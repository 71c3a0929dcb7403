// A small picture of each bar, which picks it.
import ../rules/bar { Bar, highest_pitch }
import ../rules/likeness { likeness }
import ../rules/notation
import ../rules/tune { BarIndex }
import ../state/player
import ../state/selection
import ../state/studio
import ./colors { bar_hue }

// Bars that are at least this like the chosen one are marked.
const least_alike = 80

pub view BarStrip() {
  <div class="bar-strip" role="group" aria-label="Bars">
    for index, bar in studio.tune.bars key index { <Tile index={BarIndex(index)} bar={bar}/> }
  </div>
}

view Tile(index: BarIndex, bar: Bar) {
  live alike = likeness(bar, studio.tune.bars[selection.bar])
  live is_chosen = index == selection.bar
  live is_cue = studio.tune.is_cue(index)
  live is_unused = not @is_cue and studio.tune.marks.has(index)

  <button
    class="plain tile"
    class.alike={not @is_chosen and @alike >= least_alike}
    class.sounding={player.place?.bar == index}
    class.ending={index >= studio.tune.ending}
    class.cue={@is_cue}
    class.unused-cue={@is_unused}
    style.--hue={bar_hue(studio.tune, index)}
    aria-label="Bar {index + 1}"
    aria-description={if @is_cue { "Cue" } else if @is_unused { "Unused cue" } else { none }}
    aria-pressed={@is_chosen}
    data-tip={if @is_chosen { none } else { "{@alike}% like bar {selection.bar + 1}" }}
    on.click={selection.pick_bar(index)}
  >
    <b>"{index + 1}"</b>
    <svg viewBox="-0.5 -1 9 29" preserveAspectRatio="none" aria-hidden="true">
      for note in bar.notes key note.first {
        <rect
          x={note.first}
          y={highest_pitch - note.pitch}
          width={F64(note.length()) - 0.2}
          height="3"
        />
      }
    </svg>
    <span>
      {if index >= studio.tune.ending { "end" } else { notation.chord_name(bar.chord) }}
    </span>
  </button>
}
