import icons { Icon }
import ../rules/version { Version }
import ../state/player

// Plays a few bars, or stops them if they're playing.
pub view HearButton(label: Str, aria_label: Str? = none, excerpt: Version) {
  live is_playing = player.playing == :excerpt(excerpt)

  <button
    class="small"
    aria-label={aria_label}
    aria-pressed={@is_playing}
    on.click={player.toggle_excerpt(excerpt)}
  >
    if @is_playing { <Icon name={icons.square}/> } else { <Icon name={icons.headphones}/> }
    {label}
  </button>
}
