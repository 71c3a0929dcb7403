// A slow, plain model of the mixer, to compare samples with.
import ../sound/score { Sound }
import ../sound/synth

// The samples of a stretch of a score, made the plain way.
pub fn plain_mix(sounds: [Sound], from_ms: Int, to_ms: Int) -> List<F64> {
  var sums = List.filled((to_ms - from_ms) * 32, 0.0)
  for sound in sounds {
    for i, sample in synth.render(sound) {
      at = (sound.start - from_ms) * 32 + i
      if 0 <= at < sums.size { sums[at] += sample }
    }
  }

  sums.map(sum => (sum * 0.7).tanh())
}

// They may differ by an F32's rounding, and by the order in which the sounds were added.
pub fn is_same_sound(samples: [F32], model: [F64]) -> Bool {
  if samples.size != model.size { return false }
  for i, sample in samples {
    if not ((F64(sample) - model[i]).abs() < 0.000_001) { return false }
  }

  true
}
