import icons { Icon }
import ../rules/tune { Join }
import ../rules/version
import ../state/studio
import ./hear_button { HearButton }
import ./words

pub view JoinButtons(join: Join) {
  live name = words.join_name(join)
  live is_forbidden = studio.tune.forbidden.has(join)
  live verb = if @is_forbidden { "Allow" } else { "Forbid" }

  fn toggle() {
    if @is_forbidden {
      studio.change(it => it.tune.allow(join))
    } else {
      studio.change(it => it.tune.forbid(join))
    }
  }

  <span class="join-buttons">
    <HearButton
      label="Hear"
      aria_label="Hear {@name}"
      excerpt={version.around(studio.tune, join, studio.show.pace.written())}
    />
    // One button does both, so that it keeps the keyboard's focus. A double click counts once.
    <button
      class="small"
      aria-label="{@verb} {@name}"
      on.click={if event.click_count <= 1 { toggle() }}
    >
      if @is_forbidden { <Icon name={icons.check}/> } else { <Icon name={icons.ban}/> }
      {@verb}
    </button>
  </span>
}
