// Writes sound as a WAV file, with one channel of 16-bit samples.

pub fn encode(samples: [F32], per_second: u16) -> List<u8> {
  claim result.size == 44 + 2 * samples.size

  data_size = u32(samples.size * 2)
  var file = List<u8>()
  file.extend("RIFF")
  file.put_le32(36 + data_size)
  file.extend("WAVEfmt ")
  file.put_le32(16)  // The size of the six fields below.
  file.put_le16(1)   // The samples aren't compressed.
  file.put_le16(1)   // There's one channel.
  file.put_le32(per_second)
  file.put_le32(u32(per_second) * 2)  // Bytes in a second.
  file.put_le16(2)                    // Bytes in a sample.
  file.put_le16(16)                   // Bits in a sample.
  file.extend("data")
  file.put_le32(data_size)
  for sample in samples {
    file.put_le16(u16.wrap((F64(sample) * 32768.0).to_int_clamped(-32768, 32767)))
  }

  file
}

expect encode([0.5, -1.0, 2.0], 8000)[40..] == [6, 0, 0, 0, 0, 0x40, 0, 0x80, 0xff, 0x7f]
