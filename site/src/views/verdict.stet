import icons { Icon }
import ../state/selection
import ../state/studio

// Says whether every gap fits, and leads to each one that doesn't in turn.
pub view Verdict() {
  live flagged = studio.arranged.flagged()

  fn pick_next() {
    next = @flagged.first_where(index => selection.part is :gap(current) and index > current)
    selection.pick_part(:gap(next else @flagged[0]))
  }

  <div role="status">
    if @flagged.is_empty() {
      <span class="status success">"Every gap fits"</span>
    } else {
      <button class="small danger" on.click={pick_next()}>
        <Icon name={icons.flag}/>
        if @flagged.size == 1 { "1 gap doesn’t fit" } else { "{@flagged.size} gaps don’t fit" }
      </button>
    }
  </div>
}
