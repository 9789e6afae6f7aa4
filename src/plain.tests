// Slow and obvious versions of the pixel code, for tests to compare it with.
import ./inset { Inset }
import ./picture { Shape }
import ./transition { Effect }

pub fn plain_blend(from: u16, to: u16, weight: Int) -> u16 {
  var mixed = 0
  for (unit, levels) in [(1, 32), (32, 64), (2048, 32)] {
    sum = Int(from) / unit % levels * (32 - weight) + Int(to) / unit % levels * weight
    mixed += (sum + 16) / 32 * unit
  }

  u16(mixed)
}

// Gives each channel the level that's nearest to its mean, or the higher of two that are as near.
pub fn plain_mean(pixels: [u16]) -> u16 {
  var mixed = 0
  for (unit, levels) in [(1, 32), (32, 64), (2048, 32)] {
    sum = pixels.sum(pixel => Int(pixel) / unit % levels)
    is_nearer_above = 2 * (sum % pixels.size) >= pixels.size
    mixed += (sum / pixels.size + Int(is_nearer_above)) * unit
  }

  u16(mixed)
}

pub fn line_of(pixels: [u16]) -> List<u8> {
  pixels.flat_map(pixel => [u8(pixel % 256), u8(pixel / 256)])
}

// Returns the incoming source's weight in one pixel.
pub fn plain_weight(effect: Effect, done: Int, frames: Int, shape: Shape, x: Int, y: Int) -> Int {
  :wipe(wipe) = effect else return 32 * done / frames
  Shape { width, height } = shape
  (across, down) = ((2 * x + 1 - width).abs(), (2 * y + 1 - height).abs())
  radius = (width * width + height * height).isqrt() * done / frames
  is_open = match wipe {
    :left_to_right => x < width * done / frames
    :top_to_bottom => y < height * done / frames
    :box => across < width * done / frames and down < height * done / frames
    :diamond => across + down < (width + height) * done / frames
    :iris => across * across + down * down < radius * radius
  }

  if is_open { 32 } else { 0 }
}

// Where a pixel is, and for one in the inset's picture, the pixels of the source that it's made of.
pub type InsetPlace = outside | border | inside(List<(Int, Int)>)

pub fn plain_place(inset: Inset?, shape: Shape, x: Int, y: Int) -> InsetPlace {
  Inset { corner, size, .. } = inset else return :outside
  n = Int(size) + 2
  (width, height) = (shape.width / n, shape.height / n)
  (is_right, is_bottom) = (corner.name.ends_with("right"), corner.name.starts_with("bottom"))

  // These count from the border's outer corner toward the middle of the picture.
  across = (if is_right { shape.width - 1 - x } else { x }) - shape.width / 16
  down = (if is_bottom { shape.height - 1 - y } else { y }) - shape.height / 16
  if across < 0 or across > width + 1 or down < 0 or down > height + 1 { return :outside }
  if across == 0 or across == width + 1 or down == 0 or down == height + 1 { return :border }

  column = if is_right { width - across } else { across - 1 }
  row = if is_bottom { height - down } else { down - 1 }
  :inside(List.filled_by(n * n, at => (n * column + at % n, n * row + at / n)))
}
