// Writes pictures and sound in two formats that most players can open.
import studio { Pixel, to_rgb }

pub fn y4m_header(width: Size, height: Size, frame_rate: Size) -> Text {
  "YUV4MPEG2 W{width} H{height} F{frame_rate}:1 Ip A1:1 C444\n"
}

// A frame is all of its brightness, and then each of its two color differences (BT.601).
pub fn y4m_frame(pixels: [Pixel]) -> List<u8> {
  var bytes = copy "FRAME\n".bytes
  colors = pixels.map(to_rgb)
  for [r, g, b, offset] in [[66, 129, 25, 16], [-38, -74, 112, 128], [112, -94, -18, 128]] {
    for [red, green, blue] in colors {
      bytes.push(u8(((r * red + g * green + b * blue + 128) >> 8) + offset))
    }
  }

  bytes
}

// One channel of 16-bit samples.
pub fn wav(samples: [i16], sample_rate: u32) -> List<u8> {
  var bytes = copy "RIFF".bytes
  bytes.put_le32(u32(36 + 2 * samples.size))
  bytes.extend("WAVEfmt ")
  bytes.put_le32(16)
  for field in [u16(1), 1] { bytes.put_le16(field) }  // Plain samples, and one channel.
  for field in [sample_rate, 2 * sample_rate] { bytes.put_le32(field) }
  for field in [u16(2), 16] { bytes.put_le16(field) }  // Bytes and bits in a sample.
  bytes.extend("data")
  bytes.put_le32(u32(2 * samples.size))
  for sample in samples { bytes.put_le16(u16.wrap(sample)) }
  bytes
}
