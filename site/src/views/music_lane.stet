// Each gap on the timeline, with the bars of its version and an arc over each splice.
import icons { Icon }
import ../rules/pace { bar_time }
import ../rules/timeline { Span }
import ../rules/version { Version }
import ../state/selection
import ../state/studio
import ./colors { bar_hue }
import ./words

pub view MusicLane() {
  <div class="music-lane" role="group" aria-label="Music">
    for index, version in studio.arranged.versions key index {
      gap = studio.arranged.gap(index)
      if gap.length() == 0 { continue }
      <Gap index={index} gap={gap} version={version}/>
    }
  </div>
}

view Gap(index: Size, gap: Span, version: Version?) {
  live percent = 100.0 / F64(studio.timeline.length)
  live opening = studio.timeline.opening(index)

  <button
    class="plain gap"
    class.flagged={version is none}
    style.left="{F64(gap.start) * @percent}%"
    style.width="{F64(gap.length()) * @percent}%"
    aria-label={if version is none { "Gap {index + 1}, doesn't fit" } else { "Gap {index + 1}" }}
    aria-description={if @opening == :top { none } else { words.opening_name(@opening) }}
    aria-pressed={selection.part == :gap(index)}
    on.click={selection.pick_part(:gap(index))}
  >
    match version {
      some(music) => <Bars gap={gap} version={music}/>
      none => <span class="flag"><Icon name={icons.flag}/><span>"Doesn't fit"</span></span>
    }
    match @opening {
      :top => {}
      :somewhere_new => <span class="choice">"new"</span>
      :at(bar) => <span class="choice">"at {bar + 1}"</span>
    }
  </button>
}

view Bars(gap: Span, version: Version) {
  live percent = F64(bar_time) / F64(version.tempo) * 100.0 / F64(gap.length())

  for position, bar in version.bars key position {
    <span
      class="block"
      style.left="{F64(position) * @percent}%"
      style.width="{@percent}%"
      style.--hue={bar_hue(studio.tune, bar)}
    >
      <span>"{bar + 1}"</span>
    </span>
  }
  for splice in version.splices() key splice.position {
    <span
      class="splice"
      class.repeat={splice.join.is_repeat()}
      style.left="{(F64(splice.position) - 0.5) * @percent}%"
      style.width="{@percent}%"
    ></span>
  }
}
