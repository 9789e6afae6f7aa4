// Pixels, and the arithmetic that blends them four to a word.
//
// A line is a run of bytes, two for each pixel with the low byte first, so that a word can be
// loaded at any pixel and a whole run can be copied at once.

// Five bits of red at the top, then six of green and five of blue (RGB565).
pub type Pixel = u16

pub const black: Pixel = 0
pub const white: Pixel = 0xffff

// How much of the second picture a blend takes, in 32nds.
pub type Weight = Int where 0 <= it <= full_weight
pub const full_weight = 32

// A word's twelve channels are split into two sets, so that each channel has five clear bits above
// it to hold its product with a weight. The second set is moved down by five bits first.
const first_channels: u64 = 0x07e0_f81f_07e0_f81f
const second_channels: u64 = 0x07c0_f83f_07c0_f83f

// A 16 in each channel of those sets, which rounds a blend to the nearest level.
const first_rounding: u64 = 0x0200_8010_0200_8010
const second_rounding: u64 = 0x0400_8010_0400_8010

// Returns the pixel for a color whose channels go from 0 to 255.
pub fn rgb(red: u8, green: u8, blue: u8) -> Pixel {
  (u16(red >> 3) << 11) | (u16(green >> 2) << 5) | u16(blue >> 3)
}

// Returns a pixel's red, green and blue, from 0 to 255.
pub fn to_rgb(pixel: Pixel) -> [u8; 3] {
  levels = [Int(pixel >> 11), Int((pixel >> 5) & 63), Int(pixel & 31)]
  [u8(levels[0] * 255 / 31), u8(levels[1] * 255 / 63), u8(levels[2] * 255 / 31)]
}

pub fn pixel_at(line: [u8], x: Size) -> Pixel {
  require 2 * x + 2 <= line.size

  line.load_le16(2 * x)
}

pub fn set_pixel(edit line: [u8], x: Size, pixel: Pixel) {
  require 2 * x + 2 <= line.size

  line.store_le16(2 * x, pixel)
}

// Blends four pixels with four others, in two multiplications.
pub inline fn blend_word(from: u64, to: u64, weight: Weight) -> u64 {
  // Each channel is the weighted mean of its own two levels, so none spills into its neighbor.
  claim every lane in 0..4 { is_mean(result, from, to, weight, 16 * lane, 31) } by bits
  claim every lane in 0..4 { is_mean(result, from, to, weight, 16 * lane + 5, 63) } by bits
  claim every lane in 0..4 { is_mean(result, from, to, weight, 16 * lane + 11, 31) } by bits

  first = weigh(from & first_channels, to & first_channels, weight) +% first_rounding
  second =
    weigh((from >> 5) & second_channels, (to >> 5) & second_channels, weight) +% second_rounding

  ((first >> 5) & first_channels) | (second & ~first_channels)
}

// The difference may borrow from the next channel, or wrap, but the sum pays that back.
inline fn weigh(from: u64, to: u64, weight: Weight) -> u64 {
  claim result == from *% u64(32 - weight) +% to *% u64(weight)

  (from <<% 5) +% (to -% from) *% u64(weight)
}

// Writes the blend of two lines.
pub simd fn dissolve(from: [u8], to: [u8], weight: Weight, edit out: [u8]) {
  require from.size == out.size, to.size == out.size

  words = out.size / 8
  for word in 0..words {
    at = 8 * word
    out.store_le64(at, blend_word(from.load_le64(at), to.load_le64(at), weight))
  }

  for x in 4 * words..out.size / 2 {
    set_pixel(edit out, x, u16.wrap(blend_word(pixel_at(from, x), pixel_at(to, x), weight)))
  }
}

spec fn is_mean(mixed: u64, from: u64, to: u64, weight: Weight, shift: Int, mask: u64) -> Bool {
  level(mixed, shift, mask)
    == (level(from, shift, mask) * (32 - weight) + level(to, shift, mask) * weight + 16) / 32
}

spec fn level(word: u64, shift: Int, mask: u64) -> Int {
  if 0 <= shift < 64 { Int((word >> shift) & mask) } else { 0 }
}
