// Every join, as a list to sort. It's also how the keyboard reaches the arcs.
import fields { Fields }
import icons { Icon }
import extra/data_table
import ../rules/joins { ScoredJoin }
import ../rules/tune { BarIndex, Join }
import ../state/studio
import ./join_buttons { JoinButtons }
import ./words

// `from` and `to` are counted from 1, as they're shown.
data JoinRow { from: Int, to: Int, effect: Text, smoothness: Int, use: Text }

JoinRow is Fields

pub view JoinTable() {
  var is_open = false

  <section class="panel whole" aria-label="Every join" tabindex="-1">
    <header>
      <h2>"Every join"</h2>
      <p class="hint">
        "{studio.known_joins.size} found. A join is smooth if the bars on either side of the jump sound like the ones they replace."
      </p>
      <button class="small end" aria-expanded={@is_open} on.click={@is_open = not @is_open}>
        <Icon name={icons.list}/>
        if @is_open { "Hide the list" } else { "List them" }
      </button>
    </header>
    if @is_open and not studio.known_joins.is_empty() { <Rows/> }
  </section>
}

view Rows() {
  live rows = studio.known_joins.map(found => row_for(found))
  live columns = [
    data_table.column("from", "From bar"),
    data_table.column("to", "To bar"),
    data_table.column("effect", "Effect"),
    data_table.column("smoothness", "Smoothness"),
    data_table.column("use", "Used in"),
    data_table.actions_column("Hear or forbid", width: 200),
  ]
  live table = data_table.table(
    @rows,
    row => "{row.from}-{row.to}",
    @columns,
    default_sort: "-smoothness",
    is_paged: false,
  )

  <data_table.Table table={@table} label="Joins" style.max-height="24rem">
    view cell(row, field) {
      match field {
        "smoothness" => <span class="score">
          <meter max="100" value={row.smoothness} aria-hidden="true"></meter>"{row.smoothness}%"
        </span>
        "actions" => <JoinButtons
          join={Join { from: BarIndex(row.from - 1), to: BarIndex(row.to - 1) }}
        />
        else => "{@table.cell_text(row, field)}"
      }
    }
  </data_table.Table>
}

fn row_for(found: ScoredJoin) -> JoinRow {
  join = found.join
  JoinRow {
    from: join.from + 1,
    to: join.to + 1,
    effect: words.join_effect(join),
    smoothness: found.smoothness,
    use: use_of(join),
  }
}

fn use_of(join: Join) -> Text {
  if studio.tune.forbidden.has(join) { return "Forbidden" }
  gaps = studio.gaps_by_join.get(join) else return ""
  numbers = gaps.map(index => "{index + 1}").join(", ")
  if gaps.size == 1 { "Gap {numbers}" } else { "Gaps {numbers}" }
}
