// Plays the show, or a few bars of the tune, and keeps track of what's being heard.
import widgets/toasts
import ../rules/bar { Pitch }
import ../rules/version { Version }
import ../sound/mixer { Mixer }
import ../sound/score { Place, Sound, ms_per_tenth }
import ./speaker { Speaker }
import ./studio

const block_ms = 200
const note_ms = 350

// Enough is queued to outlast a hidden tab's timers, which may fire only once a second.
const lead_ms = 1_600

pub type Programme = show | excerpt(Version)

pub var playing: Programme? = none

// Both are in milliseconds. The show keeps its place while an excerpt is played.
var show_time = 0
var excerpt_time = 0

pub live time = min(@show_time / ms_per_tenth, studio.timeline.length)
pub live is_on_air = @playing == :show

// The bar that's sounding.
pub live place: Place? = match @playing {
  some(:show) => score.place_in_show(studio.arranged, @show_time)
  some(:excerpt(version)) =>
    score.place_in(version, score.full_ring(studio.show, version), @excerpt_time)
  none => none
}

pub fn toggle_show() {
  if @is_on_air { return stop() }
  play_show_from(if @time == studio.timeline.length { 0 } else { @time })
}

pub fn play_show_from(tenths: Int) {
  @show_time = tenths * ms_per_tenth
  play(:show, score.whole_show(studio.arranged), @show_time, studio.timeline.length * ms_per_tenth)
}

pub fn seek(tenths: Int) {
  if @is_on_air { play_show_from(tenths) } else { @show_time = tenths * ms_per_tenth }
}

pub fn toggle_excerpt(version: Version) {
  if @playing == :excerpt(version) { return stop() }
  @excerpt_time = 0
  ring_ms = score.full_ring(studio.show, version)
  sounds = score.music(studio.show, version, 0, ring_ms)
  play(:excerpt(version), sounds, 0, score.duration(version) + ring_ms)
}

pub fn sound_note(pitch: Pitch) {
  stop()
  var mixer =
    Mixer([Sound { start: 0, end: note_ms, source: :note(studio.show.band.lead, pitch, 0.3) }])
  if Speaker.start() { Speaker.queue(mixer.next_block(note_ms)) }
}

pub fn stop() {
  play.stop()
  Speaker.stop()
  @playing = none
}

// It stops if the show is changed, since what's queued might use a join that's now forbidden.
action play(programme: Programme, sounds: List<Sound>, from: Int, to: Int) {
  restart if running

  if not Speaker.start() {
    return toasts.show("This browser can’t make sound.", kind: :error)
  }

  @playing = programme
  arranged_for = studio.show
  var mixer = Mixer(sounds, from: from), now = from
  while now < to and studio.show == arranged_for {
    while mixer.position < min(now + lead_ms, to) {
      Speaker.queue(mixer.next_block(min(block_ms, to - mixer.position)))
    }

    await sleep(25ms)
    now = min(from + Speaker.heard(), to)
    if programme == :show { @show_time = now } else { @excerpt_time = now }
  }

  Speaker.stop()
  @playing = none
}
