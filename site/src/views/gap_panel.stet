// What's played in one gap, or why nothing can be.
import icons { Icon }
import ../rules/timeline { Span }
import ../rules/version { Version }
import ../state/player
import ../state/studio
import ./join_buttons { JoinButtons }
import ./words

pub view GapPanel(index: Size) {
  live gap = studio.arranged.gap(index)

  <section class="panel beside gap-panel" aria-label="The chosen gap" tabindex="-1">
    <header>
      <h2>"Gap {index + 1}"</h2>
      <p class="hint">
        "{words.seconds(@gap.length())}, from {words.clock(@gap.start)} to {words.clock(@gap.end)}"
      </p>
      <button
        class="small ghost icon end"
        aria-label="Play from here"
        data-tip="Play from here"
        on.click={player.play_show_from(@gap.start)}
      >
        <Icon name={icons.play}/>
      </button>
    </header>
    if studio.arranged.versions[index] is some(version) {
      <Facts gap={@gap} version={version}/>
      <Splices version={version}/>
    } else if studio.arranged.is_flagged(index) {
      <Trouble index={index} gap={@gap}/>
    } else {
      <p class="hint">"There’s no room here, so no music is needed."</p>
    }
  </section>
}

view Facts(gap: Span, version: Version) {
  live next = if gap.end == studio.timeline.length { "the show ends" } else { "the announcer" }

  <dl class="facts">
    <dt>"Plays"</dt>
    <dd>"{version.bars.size.with_noun("bar", "bars")}: {words.route(version)}"</dd>
    <dt>"Tempo"</dt>
    <dd>"{words.bpm(version.tempo)} bpm, {words.tempo_change(studio.show.pace, version.tempo)}"</dd>
    <dt>"Stops"</dt>
    <dd>"{words.seconds(gap.length() - version.length())} before {@next}"</dd>
  </dl>
}

view Splices(version: Version) {
  live uses = version.join_counts()

  if @uses.is_empty() { <p class="hint">"It fits with no splices."</p> }
  <ul class="splices">
    for join, count in @uses key join {
      <li>
        <b class="join-name" class.repeat={join.is_repeat()}>{words.join_name(join)}</b>
        <span class="effect">
          {words.join_effect(join)} if count > 1 { ", {count} times" }
        </span>
        <JoinButtons join={join}/>
      </li>
    }
  </ul>
}

view Trouble(index: Size, gap: Span) {
  live pace = studio.show.pace

  <div class="trouble">
    <Icon name={icons.flag}/>
    <p>
      <b>"This gap can’t be fitted, so it stays silent. "</b>
      "No run of whole bars from a cue fills it and reaches the ending, at {words.tempo_range(@pace)} with the joins that are allowed."
    </p>
  </div>
  <div class="row remedies">
    for length in studio.arranged.remedies(index) {
      <button class="small" on.click={studio.change(it => it.timeline.resize_gap(index, length))}>
        if length == 0 {
          "Close the gap"
        } else if length < gap.length() {
          "Make it {words.seconds(gap.length() - length)} shorter"
        } else {
          "Make it {words.seconds(length - gap.length())} longer"
        }
      </button>
    }
  </div>
  <p class="hint">
    "Resizing it moves all that comes after. You could also give the tempo more leeway, or let in rougher joins."
  </p>
}
