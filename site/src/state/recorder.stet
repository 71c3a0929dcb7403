// Records the whole show as a WAV file.
import worker
import widgets/toasts
import ../rules/show { Show }
import ../sound/mixer { Mixer }
import ../sound/score { Sound, ms_per_tenth }
import ../sound/synth { samples_per_ms }
import ../sound/wav
import ./studio

const block_ms = 2_000

pub var percent_recorded = 0

pub action record() {
  skip if running

  studio.cancel_gesture()
  flagged = studio.arranged.flagged().size
  bytes = await make_wav(studio.show, score.whole_show(studio.arranged))
    else return toasts.show("The show was changed, so its recording was stopped.", kind: :warning)

  Files.download(Files.from_bytes("radio-show.wav", "audio/wav", bytes))
  if flagged > 0 {
    toasts.show(
      "The recording is silent in {flagged.with_noun("gap", "gaps")} that didn’t fit.",
      kind: :warning,
    )
  }
}

// It gives none if the show is changed, since what's recorded might use a join that's now
// forbidden.
fn make_wav(take show: Show, take sounds: List<Sound>) -> List<u8>? {
  length = show.timeline.length * ms_per_tenth
  @percent_recorded = 0
  var bytes = wav.header(u32(length * samples_per_ms))
  var mixing = await start_mixing(sounds)
  for position in 0..length by block_ms {
    @percent_recorded = position * 100 / length
    block = await mixing.next_block(min(block_ms, length - position))
    if studio.saved_show != show { return none }
    wav.add_samples(edit bytes, block)
  }

  bytes
}

// A worker does the mixing, since a hidden tab hears from one at once, but may wait a minute for a
// timer. A page that has gone offline can't load the worker, and mixes for itself.
type Mixing = in_worker(worker.Kept<Mixer>) | in_page(Mixer)

fn start_mixing(take sounds: List<Sound>) -> Mixing {
  kept = await worker.keep(() => Mixer(sounds)) else return :in_page(Mixer(sounds))
  :in_worker(kept)
}

fn Mixing.next_block(edit self, ms: Int) -> List<F32> {
  match edit self {
    :in_worker(kept) => await kept.run((edit mixer) => mixer.next_block(ms))
    :in_page(mixer) => {
      // This lets the page draw, and answer clicks.
      await sleep(1ms)
      mixer.next_block(ms)
    }
  }
}
