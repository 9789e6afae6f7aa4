// Slow and obvious versions of the pixel code, for tests to compare it with.

pub fn plain_blend(from: u16, to: u16, weight: Int) -> u16 {
  var mixed = 0
  for (unit, levels) in [(1, 32), (32, 64), (2048, 32)] {
    sum = Int(from) / unit % levels * (32 - weight) + Int(to) / unit % levels * weight
    mixed += (sum + 16) / 32 * unit
  }

  u16(mixed)
}

pub fn line_of(pixels: [u16]) -> List<u8> {
  pixels.flat_map(pixel => [u8(pixel % 256), u8(pixel / 256)])
}
