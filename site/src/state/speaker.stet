// The way out to the loudspeaker. It's a port so that tests can listen to it.
import browser
import widgets/toasts
import ../sound/synth { sample_rate }

pub port Speaker {
  // Returns false if the browser can't make sound.
  start() -> Bool

  // Plays these samples straight after those that were queued before.
  queue(samples: [F32])

  // How many milliseconds have been heard since `start`.
  heard() -> Int
  stop()
}

// A block is booked at least this many seconds ahead, or its start could be missed.
const notice = 0.05

// `origin` is when the first sample plays, on the context's clock, and `queued` is in samples.
data Output { context: AudioContext, volume: GainNode, origin: F64, queued: Int = 0 }

// A browser allows sound only after a click or a key press, so this is made when it's first needed.
var audio: AudioContext? = none
var output: Output? = none

pub data WebAudio {}

pub WebAudio is Speaker {
  fn start(self) -> Bool { open_output() }

  fn queue(self, samples: [F32]) { queue_block(samples) }

  fn heard(self) -> Int { heard_ms() }

  fn stop(self) { close_output() }
}

fn open_output() -> Bool {
  close_output()
  if @audio is none and window.supports("AudioContext") {
    @audio = AudioContext(sample_rate: sample_rate)
  }

  context = @audio else return false
  if context.state != :running { wake(context) }
  volume = GainNode(context)
  volume.connect(context.destination)
  @output = Output { context, volume, origin: context.current_time + notice }
  true
}

action wake(context: AudioContext) {
  overlap if running

  await context.resume() catch _ {
    toasts.show("The browser wouldn’t start the sound.", kind: :error)
  }
}

fn queue_block(samples: [F32]) {
  edit current = @output else return
  buffer = AudioBuffer(length: samples.size, sample_rate: sample_rate)
  buffer.copy_to_channel(samples, 0)
  source = AudioBufferSourceNode(current.context, buffer: buffer)
  source.connect(current.volume)

  // If the page has fallen behind, the rest is put off, so that no block plays over another.
  offset = F64(current.queued) / F64(sample_rate)
  current.origin = max(current.origin, current.context.current_time + notice - offset)
  source.start(current.origin + offset)
  current.queued += samples.size
}

fn heard_ms() -> Int {
  current = @output else return 0
  ms = (current.context.current_time - current.origin) * 1_000.0
  ms.to_int_clamped(0, current.queued * 1_000 / sample_rate)
}

// What's queued is faded out, since cutting it off would click.
fn close_output() {
  current = @output.take() else return
  current.volume.gain.set_target_at_time(0.0, current.context.current_time, 0.01)
}
