import icons { Icon }
import ../rules/tune { Join }
import ../state/studio
import ./words

pub view JoinButtons(join: Join) {
  live name = words.join_name(join)

  <span class="join-buttons">
    if studio.tune.forbidden.has(join) {
      <button
        class="small"
        aria-label="Allow {@name}"
        on.click={studio.change(it => it.tune.allow(join))}
      >
        <Icon name={icons.check}/>"Allow"
      </button>
    } else {
      <button
        class="small"
        aria-label="Forbid {@name}"
        on.click={studio.change(it => it.tune.forbid(join))}
      >
        <Icon name={icons.ban}/>"Forbid"
      </button>
    }
  </span>
}
