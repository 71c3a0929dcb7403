import icons { Icon }
import ../rules/tune { Join }
import ../rules/version
import ../state/studio
import ./hear_button { HearButton }
import ./words

pub view JoinButtons(join: Join) {
  live name = words.join_name(join)

  <span class="join-buttons">
    <HearButton
      label="Hear"
      aria_label="Hear {@name}"
      excerpt={version.around(studio.tune, join, studio.show.pace.written())}
    />
    if studio.tune.forbidden.has(join) {
      <button
        class="small"
        aria-label="Allow {@name}"
        on.click={studio.change(it => it.tune.allow(join))}
      >
        <Icon name={icons.check}/>"Allow"
      </button>
    } else {
      <button
        class="small"
        aria-label="Forbid {@name}"
        on.click={studio.change(it => it.tune.forbid(join))}
      >
        <Icon name={icons.ban}/>"Forbid"
      </button>
    }
  </span>
}
