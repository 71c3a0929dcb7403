// The WAV format, with one channel of 16-bit samples.
import ./synth { sample_rate }

pub fn header(sample_count: u32) -> List<u8> {
  var bytes = List<u8>()
  bytes.extend("RIFF")
  bytes.put_le32(36 + sample_count * 2)
  bytes.extend("WAVEfmt ")

  // The format's size, and then: plain samples, one channel, and the rates in samples and in bytes.
  bytes.put_le32(16)
  bytes.put_le16(1)
  bytes.put_le16(1)
  bytes.put_le32(sample_rate)
  bytes.put_le32(sample_rate * 2)

  // The size of a sample, in bytes and in bits.
  bytes.put_le16(2)
  bytes.put_le16(16)

  bytes.extend("data")
  bytes.put_le32(sample_count * 2)
  bytes
}

pub fn add_samples(edit bytes: List<u8>, samples: [F32]) {
  for sample in samples {
    bytes.put_le16(u16.wrap((F64(sample) * 32_767.0).round().to_int_clamped(-32_767, 32_767)))
  }
}

test "samples are written as signed numbers, low byte first" {
  var bytes = List<u8>()
  add_samples(edit bytes, [0.0, 1.0, -1.0, 0.25])
  expect bytes == [0, 0, 0xff, 0x7f, 0x01, 0x80, 0x00, 0x20]
}
