// How a blend of two pixels follows from the means of their channels.
part of pixels

// All of one pixel and none of the other is that pixel.
pub proof fn blend_ends(from: Int, to: Int) {
  require 0 <= from <= 0xffff, 0 <= to <= 0xffff
  claim blended(from, to, 0) == from and blended(from, to, 32) == to
}

proof fn means_make_a_blend(mixed: u64, from: u64, to: u64, weight: Weight, lane: Int) {
  require 0 <= lane < 4, is_mean(mixed, from, to, weight, 16 * lane, 31)
  require is_mean(mixed, from, to, weight, 16 * lane + 5, 63)
  require is_mean(mixed, from, to, weight, 16 * lane + 11, 31)
  claim lane_of(mixed, lane) == blended(lane_of(from, lane), lane_of(to, lane), weight)

  lane_has_channels(mixed, lane)
  lane_has_channels(from, lane)
  lane_has_channels(to, lane)
}

proof fn lane_has_channels(word: u64, lane: Int) {
  require 0 <= lane < 4
  claim level(word, 16 * lane, 31) == lane_of(word, lane) % 32 by bits
  claim level(word, 16 * lane + 5, 63) == lane_of(word, lane) / 32 % 64 by bits
  claim level(word, 16 * lane + 11, 31) == lane_of(word, lane) / 2048 by bits
}
