// One bar's notes on a grid of steps and pitches, where they're drawn with the pointer.
import ../rules/bar { Bar, Note, Pitch, Step, highest_pitch, lowest_pitch, steps_per_bar }
import ../rules/gesture { Stroke }
import ../rules/notation
import ../rules/tune { BarIndex }
import ../state/player
import ../state/selection
import ../state/studio
import ./pointer { Pointer, end_press }

const step_width = 26
const row_height = 13
const rows = highest_pitch - lowest_pitch + 1
const width = step_width * steps_per_bar

pub view PianoRoll(index: BarIndex, bar: Bar) {
  var hovered: Note? = none
  var pointer: Pointer? = none

  fn press(event: PointerEvent) {
    if event.button != 0 or studio.gesture is not none { return }
    (step, pitch) = cell_under(event)
    @pointer = Pointer(event)
    selection.pick_bar(index)
    studio.hold(:stroke(Stroke { bar: index, pitch, from: step }))
    if bar.note_at(step)?.pitch != pitch { player.sound_note(pitch) }
  }

  fn follow(event: PointerEvent) {
    (step, pitch) = cell_under(event)
    @hovered = if event.touch { none } else { Note { first: step, last: step, pitch } }
    if event.id == @pointer?.id and studio.gesture is some(:stroke(stroke)) {
      studio.hold(:stroke(stroke.reaching(step)))
    }
  }

  fn lift(event: PointerEvent) {
    if end_press(edit @pointer, event) is not none { studio.finish_gesture() }
  }

  fn give_up(event: PointerEvent) {
    if end_press(edit @pointer, event) is not none { studio.cancel_gesture() }
  }

  <svg
    viewBox="0 0 {width} {rows * row_height}"
    role="img"
    aria-label="Notes of bar {index + 1}"
    on.pointerdown={press(event)}
    on.pointermove={follow(event)}
    on.pointerup={lift(event)}
    on.pointercancel={give_up(event)}
    on.pointerleave={@hovered = none}
  >
    <Grid bar={bar}/>
    if @hovered is some(note) and studio.gesture is none {
      <NoteBlock note={note} is_ghost={true}/>
    }
    for note in bar.notes key note.first { <NoteBlock note={note} is_ghost={false}/> }
  </svg>
}

fn cell_under(event: PointerEvent) -> (Step, Pitch) {
  step = (event.x / event.width * F64(steps_per_bar)).floor().to_int_clamped(0, steps_per_bar - 1)
  row = (event.y / event.height * F64(rows)).floor().to_int_clamped(0, rows - 1)
  (step, highest_pitch - row)
}

fn top_of(pitch: Int) -> Int { (highest_pitch - pitch) * row_height }

// The rows that belong to the bar's chord are tinted, since any of those notes will sound right.
view Grid(bar: Bar) {
  for pitch in lowest_pitch..=highest_pitch {
    <rect
      class="lane"
      class.black={pitch % 12 is 1 | 3 | 6 | 8 | 10}
      class.in-chord={bar.chord.has(pitch)}
      y={top_of(pitch)}
      width={width}
      height={row_height - 1}
    />
    if bar.chord.has(pitch) {
      <text class="lane-name" x={width - 3} y={top_of(pitch) + 9}>
        {notation.pitch_name(pitch)}
      </text>
    }
  }
  for step in 1..steps_per_bar {
    <line
      class.beat={step % 2 == 0}
      x1={step * step_width}
      x2={step * step_width}
      y2={rows * row_height}
    />
  }
}

view NoteBlock(note: Note, is_ghost: Bool) {
  <g class={if is_ghost { "pencil" } else { "note" }}>
    <rect
      x={note.first * step_width + 1}
      y={top_of(note.pitch)}
      width={note.length() * step_width - 2}
      height={row_height - 1}
      rx="3"
    />
    <text x={note.first * step_width + 4} y={top_of(note.pitch) + 9}>
      {notation.pitch_name(note.pitch)}
    </text>
  </g>
}
