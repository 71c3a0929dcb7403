// How loud a stretch of samples is.

pub fn peak(samples: [F32], from_ms: Int, to_ms: Int) -> F32 {
  samples[from_ms * 32..to_ms * 32].map(sample => sample.abs()).max() else panic("no samples")
}

pub fn loudness(samples: [F32], from_ms: Int, to_ms: Int) -> F64 {
  part = samples[from_ms * 32..to_ms * 32]
  (part.sum(sample => F64(sample * sample)) / F64(part.size)).sqrt()
}
