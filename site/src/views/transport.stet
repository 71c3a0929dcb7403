// The play button, the clock, and a line that says what's on the air.
import icons { Icon }
import ../state/player
import ../state/studio
import ./verdict { Verdict }
import ./words

pub view Transport() {
  live talk = studio.timeline.breaks.first_where(talk => talk.start <= player.time < talk.end)
  live is_talking = player.is_on_air and @talk is not none

  <div class="transport">
    <button
      class="primary play"
      aria-label={if player.is_on_air { "Pause the show" } else { "Play the show" }}
      data-tip="Play or pause"
      data-tip-keys="P"
      on.click={player.toggle_show()}
    >
      if player.is_on_air { <Icon name={icons.pause}/> } else { <Icon name={icons.play}/> }
    </button>
    <button class="ghost icon" aria-label="Back to the start" on.click={player.seek(0)}>
      <Icon name={icons.skip_back}/>
    </button>
    <p class="clock"><b>{words.clock(player.time)}</b>" / {words.clock(studio.timeline.length)}"</p>
    <span class="lamp" class.lit={@is_talking} aria-hidden="true">"Mic live"</span>
    <p class="caption" class.spoken={@is_talking}>
      if not player.is_on_air {
        "Press play, and try to hear the splices."
      } else if @talk is some(spoken) {
        if spoken.words.is_blank() { "Mumble, mumble…" } else { "“{spoken.words}”" }
      } else if player.place is some(place) {
        "Bar {place.bar + 1}"
        if place.join is some(join) { ", spliced on from bar {join.from + 1}" }
      } else {
        "…"
      }
    </p>
    <Verdict/>
  </div>
}
