// Takes the show out of the page, as a recording or as a file to open again.
import json
import storage
import worker
import widgets/toasts
import ../rules/examples { Example }
import ../rules/show { Show }
import ../sound/mixer { Mixer }
import ../sound/score { ms_per_tenth }
import ../sound/synth { samples_per_ms }
import ../sound/wav
import ./player
import ./selection
import ./studio

const block_ms = 2_000

// This is several times the size of any show's file, and keeps a recording from being read as one.
const largest_file = 20_000_000

const most_earlier_shows = 10

// The shows that were replaced by opening another, newest first. Undo doesn't outlast a reload.
live shelf = storage.slot("earlier shows", List<Show>(), area: :unsent)
pub live earlier_shows = @shelf.value

pub var percent_recorded = 0

// It stops if the show is changed, since what's recorded might use a join that's now forbidden.
pub action record() {
  skip if running

  studio.cancel_gesture()
  recorded = studio.show
  length = studio.timeline.length * ms_per_tenth
  flagged = studio.arranged.flagged().size
  sounds = score.whole_show(studio.arranged)
  @percent_recorded = 0
  var bytes = wav.header(u32(length * samples_per_ms))

  // A worker does the mixing, since a hidden tab hears from one at once, but may wait a minute for
  // a timer. A page that has gone offline can't load the worker, and mixes for itself.
  var in_worker = await worker.keep(() => Mixer(sounds))
  var in_page = Mixer(sounds)
  for position in 0..length by block_ms {
    @percent_recorded = position * 100 / length
    ms = min(block_ms, length - position)
    block = if edit in_worker is some(kept) {
      await kept.run((edit mixer) => mixer.next_block(ms))
    } else {
      // This lets the page draw, and answer clicks.
      await sleep(1ms)
      in_page.next_block(ms)
    }

    if studio.saved_show != recorded {
      return toasts.show("The show was changed, so its recording was stopped.", kind: :warning)
    }

    wav.add_samples(edit bytes, block)
  }

  Files.download(Files.from_bytes("radio-show.wav", "audio/wav", bytes))
  if flagged > 0 {
    toasts.show(
      "The recording is silent in {flagged.with_noun("gap", "gaps")} that didn’t fit.",
      kind: :warning,
    )
  }
}

pub fn save() {
  Files.download(Files.from_bytes("radio-show.json", "application/json", json.encode(studio.show)))
}

pub action open_file(file: File) {
  restart if running

  text = if Files.size(file) <= largest_file { await Files.read_text(file) } else { none }
  match json.try_decode<Show>(text else "") {
    some(show) => open(show, Files.name(file))
    none =>
      toasts.show("“{Files.name(file)}” isn’t a show that was saved from this page.", kind: :error)
  }
}

pub fn open(show: Show, name: Str) {
  player.stop()
  player.seek(0)
  selection.start_over()
  if show == studio.show { return }
  set_aside(studio.show)
  studio.change(it => it = copy show)
  toasts.show("Opened “{name}”. Undo brings back what you had.")
}

// An example that hasn't been changed is in the menu already.
fn set_aside(show: Show) {
  if Example.all.any(example => example.show() == show) { return }
  @shelf.change(shows => {
    shows.retain(other => other != show)
    shows.insert(0, show)
    shows.truncate(most_earlier_shows)
  })
}
