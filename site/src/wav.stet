// Writes sound as a WAV file of 16-bit stereo.
const channels = 2
const bits_per_sample = 16
const bytes_per_frame = channels * bits_per_sample / 8
const plain_samples = 1
const format_size = 16
const rest_of_header = 36

pub fn encode(left: [F32], right: [F32], sample_rate: u32) -> List<u8> {
  require left.size == right.size

  size = u32(left.size * bytes_per_frame)
  var file = List<u8>()
  file.extend("RIFF")
  file.put_le32(rest_of_header + size)
  file.extend("WAVEfmt ")
  file.put_le32(format_size)
  file.put_le16(plain_samples)
  file.put_le16(channels)
  file.put_le32(sample_rate)
  file.put_le32(sample_rate * bytes_per_frame)
  file.put_le16(bytes_per_frame)
  file.put_le16(bits_per_sample)
  file.extend("data")
  file.put_le32(size)
  for i, sample in left {
    file.put_le16(sample_bits(sample))
    file.put_le16(sample_bits(right[i]))
  }

  file
}

fn sample_bits(sample: F32) -> u16 {
  u16.wrap((F64(sample) * 32767.0).to_int_clamped(-32767, 32767))
}
