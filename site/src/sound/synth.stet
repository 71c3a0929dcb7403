// Makes the samples of one sound. Each ends where its score says, so none runs over.
import math { pi, tau }
import random
import ./band { Instrument }
import ./mumble { Syllable }
import ./score { Sound }

pub const samples_per_ms = 32
pub const sample_rate = samples_per_ms * 1_000

const rate = F64(sample_rate)

// A note that rings out has at least this much of its loudness left at the last bar line.
const held_loudness = 0.5

// A fade that's quicker than this would sound like a cut.
const shortest_fade_ms = 200

// A sine wave whose phase is bent by another at `ratio` times its pitch. The bend starts at `depth`
// and dies away at `mellowing` a second, while the loudness dies away at `fading`.
data Timbre {
  ratio: F64,
  depth: F64,
  mellowing: F64,
  fading: F64,
  attack_ms: Int,
  vibrato: F64 = 0.0,
}

pub fn render(sound: Sound) -> List<F64> {
  claim result.size == (sound.end - sound.start) * samples_per_ms

  var samples = List.filled((sound.end - sound.start) * samples_per_ms, 0.0)
  match sound.source {
    :note(instrument, pitch, level) =>
      play(edit samples, instrument, hertz(pitch), level, sound.ring_ms else 0)
    :speech(syllable) => say(edit samples, syllable)
  }

  if sound.ring_ms is some(ms) { fade_out(edit samples, max(ms, shortest_fade_ms)) }

  samples
}

fn hertz(pitch: Int) -> F64 { 440.0 * 2.0.pow(F64(pitch - 69) / 12.0) }

fn play(edit samples: [F64], instrument: Instrument, frequency: F64, level: F64, ring_ms: Int) {
  match instrument {
    :kick => thump(edit samples)
    :snare => hiss(edit samples, 2_200.0, 22.0)
    :cymbal => hiss(edit samples, 8_500.0, 4.0 * rate / F64(samples.size))
    else => {
      written_ms = samples.size / samples_per_ms - ring_ms
      oscillate(edit samples, frequency, timbre(instrument).sustained(written_ms, ring_ms))
    }
  }

  shape(edit samples, level, attack_ms: timbre(instrument).attack_ms, release_ms: 45)
}

table timbre(instrument: Instrument) -> Timbre {
  :vibes   => Timbre { ratio: 3.0, depth: 1.1, mellowing: 9.0, fading: 1.7, attack_ms: 3 }
  :bell    => Timbre { ratio: 5.0, depth: 0.8, mellowing: 11.0, fading: 2.2, attack_ms: 2 }
  :horn    => Timbre { ratio: 1.0, depth: 2.8, mellowing: 0.7, fading: 0.7, attack_ms: 22, vibrato: 0.003 }
  :piano   => Timbre { ratio: 1.0, depth: 1.7, mellowing: 3.0, fading: 2.0, attack_ms: 4 }
  :strings => Timbre { ratio: 1.0, depth: 1.3, mellowing: 0.1, fading: 0.4, attack_ms: 90, vibrato: 0.002 }
  :bass    => Timbre { ratio: 1.0, depth: 1.8, mellowing: 4.0, fading: 2.2, attack_ms: 6 }
  else     => Timbre { ratio: 1.0, depth: 0.0, mellowing: 0.0, fading: 0.0, attack_ms: 1 }
}

// Left alone, a piano or a bell has all but died away by the end of a bar. So a note that's to ring
// out ages more slowly. A very short ring is helped less, or it would only make the stop louder.
fn Timbre.sustained(self, written_ms: Int, ring_ms: Int) -> Timbre {
  wanted = held_loudness * min(F64(ring_ms) / F64(shortest_fade_ms), 1.0)
  left = (-@fading * F64(written_ms) / 1_000.0).exp()
  if left >= wanted { return self }
  slowing = wanted.ln() / left.ln()
  Timbre { ..self, mellowing: @mellowing * slowing, fading: @fading * slowing }
}

// Every pitched note is made by this.
fn oscillate(edit samples: [F64], frequency: F64, timbre: Timbre) {
  (mellow, fade) = (decay(timbre.mellowing), decay(timbre.fading))
  var phase = 0.0, step = 0.0, depth = timbre.depth, loudness = 1.0
  for i in 0..samples.size {
    // The vibrato is slow, so once a millisecond is often enough to work it out.
    if i % samples_per_ms == 0 {
      step = tau * frequency / rate * (1.0 + timbre.vibrato * (tau * 5.3 * F64(i) / rate).sin())
    }

    samples[i] = loudness * (phase + depth * (phase * timbre.ratio).sin()).sin()
    phase += step
    depth *= mellow
    loudness *= fade
  }
}

fn thump(edit samples: [F64]) {
  var phase = 0.0
  for i in 0..samples.size {
    seconds = F64(i) / rate
    phase += tau * (50.0 + 90.0 * (-35.0 * seconds).exp()) / rate
    samples[i] = phase.sin() * (-13.0 * seconds).exp()
  }
}

fn hiss(edit samples: [F64], center: F64, fading: F64) {
  fade = decay(fading)
  var filter = Resonator(center, 3_200.0), noise = random.new(1), loudness = 1.8
  for i in 0..samples.size {
    samples[i] = loudness * filter.pass(noise.float() * 2.0 - 1.0)
    loudness *= fade
  }
}

// A buzz, as from the vocal cords, goes through the two resonances of the syllable's vowel.
fn say(edit samples: [F64], syllable: Syllable) {
  var low = Resonator(syllable.vowel.low, 130.0), high = Resonator(syllable.vowel.high, 170.0)
  var teeth = Resonator(4_200.0, 1_500.0), noise = random.new(2), cycle = 0.0, hum = 0.0
  for i in 0..samples.size {
    progress = F64(i) / F64(samples.size)
    cycle += (syllable.from + (syllable.to - syllable.from) * progress) / rate
    buzz = 1.0 - 2.0 * (cycle - cycle.floor())
    hum += (buzz - hum) * 0.04
    openness = (pi * progress.pow(0.7)).sin()
    vowel = low.pass(buzz) * 2.0 + high.pass(buzz) * 1.8
    samples[i] = hum * 0.3 + vowel * openness
    if syllable.has_hiss and progress < 0.2 {
      samples[i] += teeth.pass(noise.float() - 0.5) * (1.0 - progress / 0.2) * 0.6
    }
  }

  shape(edit samples, 0.6, attack_ms: 12, release_ms: 25)
}

// Fades a sound in and out, so that it neither starts nor stops with a click.
fn shape(edit samples: [F64], level: F64, attack_ms: Int, release_ms: Int) {
  (attack, release) = (F64(attack_ms * samples_per_ms), F64(release_ms * samples_per_ms))
  for i in 0..samples.size {
    samples[i] *= level * min(min(F64(i) / attack, F64(samples.size - 1 - i) / release), 1.0)
  }
}

// Takes a sound down to nothing along half a cosine, which has no corner at either end.
fn fade_out(edit samples: [F64], ms: Int) {
  count = min(ms * samples_per_ms, samples.size)
  for i in 0..count {
    samples[samples.size - 1 - i] *= (1.0 - (pi * F64(i) / F64(count)).cos()) / 2.0
  }
}

// What to multiply by at each sample, to die away at this rate a second.
fn decay(per_second: F64) -> F64 { (-per_second / rate).exp() }

// A filter that lets through a band of frequencies.
type Resonator { gain: F64, pull: F64, damping: F64, last: F64 = 0.0, before: F64 = 0.0 }

fn Resonator.new(center: F64, width: F64) -> Resonator {
  radius = decay(pi * width)
  damping = radius * radius
  Resonator {
    gain: (1.0 - damping) / 2.0,
    pull: 2.0 * radius * (tau * center / rate).cos(),
    damping,
  }
}

fn Resonator.pass(edit self, input: F64) -> F64 {
  next = input + @pull * @last - @damping * @before
  output = @gain * (next - @before)
  (@before, @last) = (@last, next)
  output
}
