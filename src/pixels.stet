// Pixels, and the arithmetic that blends them four to a word.
//
// A line is a run of bytes, two for each pixel with the low byte first, so that a word can be
// loaded at any pixel and a whole run can be copied at once.
part proofs/pixels

// Five bits of red at the top, then six of green and five of blue (RGB565).
pub type Pixel = u16

pub const black: Pixel = 0
pub const white: Pixel = 0xffff

// How much of the second picture a blend takes, in 32nds.
pub type Weight = Int where 0 <= it <= full_weight
pub const full_weight = 32

// A word's twelve channels are split into two sets, so that each channel has five clear bits above
// it to hold its product with a weight. The second set is moved down by five bits first.
const first_channels: u64 = 0x07e0_f81f_07e0_f81f
const second_channels: u64 = 0x07c0_f83f_07c0_f83f

// A 16 in each channel of those sets, which rounds a blend to the nearest level.
const first_rounding: u64 = 0x0200_8010_0200_8010
const second_rounding: u64 = 0x0400_8010_0400_8010

// Returns the pixel for a color whose channels go from 0 to 255.
pub fn rgb(red: u8, green: u8, blue: u8) -> Pixel {
  (u16(red >> 3) << 11) | (u16(green >> 2) << 5) | u16(blue >> 3)
}

// Returns a pixel's red, green and blue, from 0 to 255.
pub fn to_rgb(pixel: Pixel) -> [u8; 3] {
  levels = [Int(pixel >> 11), Int((pixel >> 5) & 63), Int(pixel & 31)]
  [u8(levels[0] * 255 / 31), u8(levels[1] * 255 / 63), u8(levels[2] * 255 / 31)]
}

pub fn pixel_at(line: [u8], x: Size) -> Pixel {
  require 2 * x + 2 <= line.size
  claim result == color_at(line, x)

  line.load_le16(2 * x)
}

pub fn set_pixel(edit line: [u8], x: Size, pixel: Pixel) {
  require 2 * x + 2 <= line.size
  claim color_at(line, x) == pixel
  claim every other in 0..line.size / 2 {
    other == x or color_at(line, other) == color_at(old line, other)
  }

  line.store_le16(2 * x, pixel)
}

// Blends four pixels with four others, in two multiplications.
pub inline fn blend_word(from: u64, to: u64, weight: Weight) -> u64 {
  // Each channel is the weighted mean of its own two levels, so none spills into its neighbor.
  claim every lane in 0..4 { is_mean(result, from, to, weight, 16 * lane, 31) } by bits
  claim every lane in 0..4 { is_mean(result, from, to, weight, 16 * lane + 5, 63) } by bits
  claim every lane in 0..4 { is_mean(result, from, to, weight, 16 * lane + 11, 31) } by bits
  claim every lane in 0..4 {
    lane_of(result, lane) == blended(lane_of(from, lane), lane_of(to, lane), weight)
  } by {
    means_make_a_blend(result, from, to, weight, lane)
  }

  first = weigh(from & first_channels, to & first_channels, weight) +% first_rounding
  second =
    weigh((from >> 5) & second_channels, (to >> 5) & second_channels, weight) +% second_rounding

  ((first >> 5) & first_channels) | (second & ~first_channels)
}

// The difference may borrow from the next channel, or wrap, but the sum pays that back.
inline fn weigh(from: u64, to: u64, weight: Weight) -> u64 {
  claim result == from *% u64(32 - weight) +% to *% u64(weight)

  (from <<% 5) +% (to -% from) *% u64(weight)
}

// Writes four pixels at once, starting with the pixel `x`.
pub inline fn store_word(edit line: [u8], x: Size, word: u64) {
  require 2 * x + 8 <= line.size
  claim every at in 0..line.size / 2 {
    color_at(line, at)
      == if x <= at < x + 4 { lane_of(word, at - x) } else { color_at(old line, at) }
  }

  line.store_le64(2 * x, word)
}

pub inline fn load_word(line: [u8], x: Size) -> u64 {
  require 2 * x + 8 <= line.size
  claim every at in x..x + 4 { lane_of(result, at - x) == color_at(line, at) }

  line.load_le64(2 * x)
}

// Writes the blend of two lines.
pub simd fn dissolve(from: [u8], to: [u8], weight: Weight, edit out: [u8]) {
  require from.size == out.size, to.size == out.size
  claim every x in 0..out.size / 2 {
    color_at(out, x) == blended(color_at(from, x), color_at(to, x), weight)
  }

  words = out.size / 8
  for word in 0..words {
    x = 4 * word
    store_word(edit out, x, blend_word(load_word(from, x), load_word(to, x), weight))
  }

  for x in 4 * words..out.size / 2 {
    set_pixel(edit out, x, blend_pixel(pixel_at(from, x), pixel_at(to, x), weight))
  }
}

pub inline fn blend_pixel(from: Pixel, to: Pixel, weight: Weight) -> Pixel {
  claim result == blended(from, to, weight)

  u16.wrap(blend_word(from, to, weight))
}

// The pixel in this column of a line.
pub spec fn color_at(line: [u8], x: Int) -> Int {
  if 0 <= x and 2 * x + 2 <= line.size { line[2 * x] + 256 * line[2 * x + 1] } else { 0 }
}

// The pixel whose red, green and blue are each the rounded, weighted mean of two others'.
pub spec fn blended(from: Int, to: Int, weight: Int) -> Int {
  opaque
  2048 * mean(from / 2048, to / 2048, weight)
    + 32 * mean(from / 32 % 64, to / 32 % 64, weight)
    + mean(from % 32, to % 32, weight)
}

spec fn mean(from: Int, to: Int, weight: Int) -> Int {
  (from * (32 - weight) + to * weight + 16) / 32
}

// One of a word's four pixels.
pub spec fn lane_of(word: u64, lane: Int) -> Int { level(word, 16 * lane, 0xffff) }

spec fn is_mean(mixed: u64, from: u64, to: u64, weight: Weight, shift: Int, mask: u64) -> Bool {
  level(mixed, shift, mask)
    == (level(from, shift, mask) * (32 - weight) + level(to, shift, mask) * weight + 16) / 32
}

spec fn level(word: u64, shift: Int, mask: u64) -> Int {
  if 0 <= shift < 64 { Int((word >> shift) & mask) } else { 0 }
}
