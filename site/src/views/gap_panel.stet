// What's played in one gap, or why nothing can be.
import icons { Icon }
import ../rules/opening { Opening }
import ../rules/timeline { Span }
import ../rules/version { Version }
import ../sound/score
import ../state/player
import ../state/studio
import ./join_buttons { JoinButtons }
import ./words

pub view GapPanel(index: Size) {
  live gap = studio.arranged.gap(index)

  <section class="panel beside gap-panel" aria-label="The chosen gap" tabindex="-1">
    <header>
      <h2>"Gap {index + 1}"</h2>
      <p class="hint">
        "{words.seconds(@gap.length())}, from {words.clock(@gap.start)} to {words.clock(@gap.end)}"
      </p>
      <button
        class="small ghost icon end"
        aria-label="Play from here"
        data-tip="Play from here"
        on.click={player.play_show_from(@gap.start)}
      >
        <Icon name={icons.play}/>
      </button>
    </header>
    <OpeningField index={index}/>
    if studio.arranged.versions[index] is some(version) {
      <Facts gap={@gap} version={version}/>
      <Splices version={version}/>
    } else if studio.arranged.is_flagged(index) {
      <Trouble index={index} gap={@gap}/>
    } else {
      <p class="hint">"There’s no room here, so no music is needed."</p>
    }
  </section>
}

view OpeningField(index: Size) {
  live chosen = studio.timeline.opening(index)
  live choices = choices_with(@chosen)

  fn pick(name: Str) {
    opening = @choices.first_where(choice => words.opening_name(choice) == name) else return
    set_opening(index, opening)
  }

  <label>
    "Opening"
    <select value={words.opening_name(@chosen)} on.change={pick(value)}>
      for name in @choices.map(words.opening_name) { <option value={name}>{name}</option> }
    </select>
  </label>
}

// A bar inside the ending is listed only while it's the one that's chosen.
fn choices_with(chosen: Opening) -> List<Opening> {
  var choices: List<Opening> = [:top, :somewhere_new]
  for bar in 0..=studio.tune.ending { choices.push(:at(bar)) }
  if not choices.has(chosen) { choices.push(chosen) }
  choices
}

fn set_opening(index: Size, opening: Opening) {
  studio.change(it => it.timeline.set_opening(index, opening))
}

view Facts(gap: Span, version: Version) {
  live next = if gap.end == studio.timeline.length { "the show ends" } else { "the announcer" }

  <dl class="facts">
    <dt>"Plays"</dt>
    <dd>"{version.bars.size.with_noun("bar", "bars")}: {words.route(version)}"</dd>
    <dt>"Tempo"</dt>
    <dd>"{words.bpm(version.tempo)} bpm, {words.tempo_change(studio.show.pace, version.tempo)}"</dd>
    <dt>"Stops"</dt>
    <dd>"{words.seconds(score.silence_after(studio.show, gap, version))} before {@next}"</dd>
  </dl>
}

view Splices(version: Version) {
  live uses = version.join_counts()

  if @uses.is_empty() { <p class="hint">"It fits with no splices."</p> }
  <ul class="splices">
    for join, count in @uses key join {
      <li>
        <b class="join-name" class.repeat={join.is_repeat()}>{words.join_name(join)}</b>
        <span class="effect">
          {words.join_effect(join)} if count > 1 { ", {count} times" }
        </span>
        <JoinButtons join={join}/>
      </li>
    }
  </ul>
}

view Trouble(index: Size, gap: Span) {
  live opening = studio.timeline.opening(index)
  live origin = if @opening is :at(bar) { "bar {bar + 1}" } else { "a cue" }
  live covered = if @opening is :at(bar) and bar > studio.tune.ending { some(bar) } else { none }

  <div class="trouble">
    <Icon name={icons.flag}/>
    <p>
      <b>"This gap can’t be fitted, so it stays silent. "</b>
      if @covered is some(bar) {
        "Bar {bar + 1} is inside the ending, which is always played whole. Choose another opening, or start the ending later."
      } else {
        "No run of whole bars from {@origin} fills it and reaches the ending, at {words.tempo_range(studio.show.pace)} with the joins that are allowed."
      }
    </p>
  </div>
  <div class="row remedies">
    for length in studio.arranged.remedies(index) {
      <button class="small" on.click={studio.change(it => it.timeline.resize_gap(index, length))}>
        if length == 0 {
          "Close the gap"
        } else if length < gap.length() {
          "Make it {words.seconds(gap.length() - length)} shorter"
        } else {
          "Make it {words.seconds(length - gap.length())} longer"
        }
      </button>
    }
    if studio.arranged.best_from_any_bar(index) is some(version) {
      <button class="small" on.click={set_opening(index, :at(version.bars[0]))}>
        "Open at bar {version.bars[0] + 1}"
      </button>
    }
  </div>
  if @covered is none {
    <p class="hint">
      "Resizing it moves all that comes after. You could also give the tempo more leeway, or let in rougher joins."
    </p>
  }
}
