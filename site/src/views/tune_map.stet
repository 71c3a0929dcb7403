// The tune's bars in a row, with an arc for each join. Skips go over the bars, and repeats under.
import ../rules/joins { ScoredJoin }
import ../rules/tune { Join }
import ../state/player
import ../state/selection
import ../state/studio
import ./bar_strip { BarStrip }
import ./join_buttons { JoinButtons }
import ./words

const width = 900.0
const height = 120.0

// The arcs are drawn in this order, so that those which matter most lie on top.
type Standing = spare | forbidden | elsewhere | here

pub view TuneMap() {
  <section class="panel" aria-label="The tune and its joins">
    <header>
      <h2>"Where the tune can jump"</h2>
      <ul class="legend end" aria-hidden="true">
        <li class="cue">"cue"</li>
        <li class="here">"in this gap"</li>
        <li class="elsewhere">"in the show"</li>
        <li class="spare">"spare"</li>
        <li class="forbidden">"forbidden"</li>
      </ul>
    </header>
    <div class="scroller">
      <div style.min-width="{studio.tune.bars.size * 22}px">
        <Arcs are_repeats={false}/>
        <BarStrip/>
        <Arcs are_repeats={true}/>
      </div>
    </div>
    <ChosenJoin/>
  </section>
}

view Arcs(are_repeats: Bool) {
  live shown = studio.known_joins
    .filter(found => found.join.is_repeat() == are_repeats)
    .sorted_by(found => (Int(standing(found.join)), -found.join.span()))

  <svg
    class.repeats={are_repeats}
    class.crowded={@shown.size > 60}
    viewBox="0 0 {width} {height}"
    role="img"
    aria-label={if are_repeats { "Joins that repeat bars" } else { "Joins that skip bars" }}
  >
    <text x={width} y={if are_repeats { height - 4.0 } else { 12.0 }}>
      if are_repeats { "← repeats" } else { "skips →" }
    </text>
    for found in @shown key found.join { <Arc join={found.join}/> }
  </svg>
}

// It runs from the end of the bar that's left to the start of the bar that's landed on.
view Arc(join: Join) {
  live bar_width = width / F64(studio.tune.bars.size)
  live start = F64(join.from + 1) * @bar_width
  live end = F64(join.to) * @bar_width
  live base = if join.is_repeat() { 0.0 } else { height }
  live outward = if join.is_repeat() { 1.0 } else { -1.0 }
  live rise = (height - 6.0) * ((@end - @start).abs() / width).pow(0.6)
  live curve = "M {@start} {@base} A {(@end - @start).abs() / 2.0} {@rise} 0 0 1 {@end} {@base}"

  <g
    class="arc {standing(join).name}"
    class.sounding={player.place?.join == join}
    class.chosen={selection.join?.join == join}
    role="presentation"
    data-join={words.join_name(join)}
    on.click={selection.pick_join(join)}
  >
    <path class="reach" d={@curve}/>
    <path class="line" d={@curve}/>
    <path class="tip" d="M {@end} {@base} l -4.5 {@outward * 8.0} h 9 z"/>
  </g>
}

fn standing(join: Join) -> Standing {
  if studio.tune.forbidden.has(join) { return :forbidden }
  gaps = studio.gaps_by_join.get(join) else return :spare
  if selection.part is :gap(index) and gaps.has(index) { :here } else { :elsewhere }
}

view ChosenJoin() {
  <footer class="row chosen-join">
    if selection.join is some(ScoredJoin { join, smoothness }) {
      <b class="join-name" class.repeat={join.is_repeat()}>{words.join_name(join)}</b>
      <span>"{words.join_effect(join)}, {smoothness}% smooth"</span>
      <JoinButtons join={join}/>
    } else if studio.known_joins.is_empty() {
      <p class="hint">"No bars are enough alike yet. Repeat a phrase, or let in rougher joins."</p>
    } else {
      <p class="hint">
        "An arc is a jump that should pass unnoticed. Click one to hear it or forbid it."
      </p>
    }
  </footer>
}
