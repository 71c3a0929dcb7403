// The show laid out in time, with a lane for the music and a lane for the announcer.
import browser
import ../state/player
import ../state/studio
import ./music_lane { MusicLane }
import ./pointer { Pointer, end_press }
import ./voice_lane { VoiceLane }
import ./words

// A long show scrolls sideways, so that its bars stay wide enough to see.
const least_pixels_per_second = 7

// The pointer that's down on the ruler. The timeline keeps still for it, since the playhead goes to
// whatever time is under it.
var pointer: Pointer? = none

fn press(event: PointerEvent) {
  if event.button != 0 { return }
  @pointer = Pointer(event)
  stop_gliding()
}

// The playhead stays where it has got to, so there's nothing more to do if the press is given up.
fn lift(event: PointerEvent) { _ = end_press(edit @pointer, event) }

// The browser runs a smooth scroll a frame or two ahead of the page, so once isn't enough.
action stop_gliding() {
  restart if running

  scroller = document.element("div#schedule")
  left = scroller.scroll_left
  for _ in 0..4 {
    if @pointer is none { return }
    scroller.scroll_to(left: left, behavior: :instant)
    _ = await Window.next_frame()
  }
}

pub view Schedule() {
  // Every five seconds, the playhead is brought back near the left edge.
  live stretch = player.time / 50

  task follow_playhead {
    run while player.is_on_air and @pointer is none
    restart on @stretch

    Window.scroll("schedule", max(@stretch * 5 - 10, 0) * least_pixels_per_second, 0)
  }

  <div class="schedule">
    <div class="lane-names" aria-hidden="true"><span>"Music"</span><span>"Announcer"</span></div>
    <div id="schedule" class="scroller">
      <div
        class="lanes"
        style.min-width="{studio.timeline.length * least_pixels_per_second / 10}px"
        style.--after-ticks="{percent_after_ticks(studio.timeline.length)}%"
      >
        <Ruler/>
        <MusicLane/>
        <VoiceLane/>
        <Playhead/>
      </div>
    </div>
  </div>
}

fn tick_step(length: Int) -> Int {
  if length <= 150 { 10 } else if length <= 700 { 50 } else { 100 }
}

// How much of the show comes after the ruler's last tick.
fn percent_after_ticks(length: Int) -> F64 {
  F64((length - 1) % tick_step(length) + 1) * 100.0 / F64(length)
}

view Ruler() {
  live length = studio.timeline.length
  live step = tick_step(@length)

  <div class="ruler">
    for tick in 0..@length.ceil_div(@step) {
      <span style.left="{F64(tick * @step) * 100.0 / F64(@length)}%">
        {words.minutes(tick * @step)}
      </span>
    }
    <div class="scrubber">
      <input
        type="range"
        aria-label="Playhead"
        aria-valuetext={words.clock(player.time)}
        min="0"
        max={@length}
        value={player.time}
        on.input={player.seek(value)}
        on.pointerdown={press(event)}
        on.pointerup={lift(event)}
        on.pointercancel={lift(event)}
      />
    </div>
  </div>
}

view Playhead() {
  <div
    class="playhead"
    style.left="{F64(player.time) * 100.0 / F64(studio.timeline.length)}%"
  ></div>
}
