// Shrinks a camera's frame. Each pixel is the mean of a square block, and not a sample from it, so
// that fine detail doesn't flicker as it moves.
part proofs/shrink

import ./frame_store { FrameStore, SentLine }
import ./pixels { Pixel, color_at, pixel_at, set_pixel }

// A block's width and height, in pixels.
pub type BlockSide = Int where 2 <= it <= 4

// Writes one line of the frame on show, made `n` times smaller each way.
pub fn shrink_line(store: FrameStore, n: BlockSide, row: Size, edit out: [u8]) {
  require row < store.shape.height / n, out.size == 2 * (store.shape.width / n)
  claim every x in 0..out.size / 2 {
    color_at(out, x) == block_color(store.frame_on_show(), n, n * x, n * row)
  }

  // With a constant for its side, a block needs no loops and no division.
  match n {
    2 => shrink_by(store, 2, row, edit out)
    3 => shrink_by(store, 3, row, edit out)
    else => shrink_by(store, 4, row, edit out)
  }
}

inline fn shrink_by(store: FrameStore, n: BlockSide, row: Size, edit out: [u8]) {
  require row < store.shape.height / n, out.size == 2 * (store.shape.width / n)
  claim every x in 0..out.size / 2 {
    color_at(out, x) == block_color(store.frame_on_show(), n, n * x, n * row)
  }

  for x in 0..out.size / 2 {
    set_pixel(edit out, x, mean_of_block(store, n, n * x, n * row))
  }
}

inline fn mean_of_block(store: FrameStore, n: BlockSide, left: Size, top: Size) -> Pixel {
  require left + n <= store.shape.width, top + n <= store.shape.height
  claim result == block_color(store.frame_on_show(), n, left, top)

  spec frame = store.frame_on_show()
  var red = 0, green = 0, blue = 0
  for down in 0..n {
    invariant red == block_total(frame, :red, left, top, n, down) and 0 <= red <= 31 * n * down
    invariant green == block_total(frame, :green, left, top, n, down)
      and 0 <= green <= 63 * n * down
    invariant blue == block_total(frame, :blue, left, top, n, down) and 0 <= blue <= 31 * n * down

    spec above = (red, green, blue)
    line = store.line(top + down)
    for across in 0..n {
      invariant red == above.0 + row_total(frame, :red, left, top + down, across)
      invariant green == above.1 + row_total(frame, :green, left, top + down, across)
      invariant blue == above.2 + row_total(frame, :blue, left, top + down, across)

      pixel = Int(pixel_at(line, left + across))
      red += pixel / 2048
      green += pixel / 32 % 64
      blue += pixel % 32
    }
  }

  count = n * n
  half = count / 2
  u16(2048 * ((red + half) / count) + 32 * ((green + half) / count) + (blue + half) / count)
}

// The pixel whose red, green and blue are each the mean of an n by n block of a frame.
pub spec fn block_color(frame: [SentLine], n: BlockSide, left: Int, top: Int) -> Int {
  opaque
  2048 * mean_level(frame, :red, n, left, top)
    + 32 * mean_level(frame, :green, n, left, top)
    + mean_level(frame, :blue, n, left, top)
}

type Channel = red | green | blue

// It's rounded to the nearest level, with halves going up.
spec fn mean_level(frame: [SentLine], channel: Channel, n: BlockSide, left: Int, top: Int) -> Int {
  (2 * block_total(frame, channel, left, top, n, n) + n * n) / (2 * n * n)
}

spec fn block_total(
  frame: [SentLine],
  channel: Channel,
  left: Int,
  top: Int,
  columns: Int,
  rows: Int,
) -> Int {
  if rows <= 0 { return 0 }
  block_total(frame, channel, left, top, columns, rows - 1)
    + row_total(frame, channel, left, top + rows - 1, columns)
}

spec fn row_total(frame: [SentLine], channel: Channel, left: Int, row: Int, columns: Int) -> Int {
  if columns <= 0 { return 0 }
  row_total(frame, channel, left, row, columns - 1)
    + level(frame_color(frame, left + columns - 1, row), channel)
}

spec fn level(color: Int, channel: Channel) -> Int {
  match channel {
    :red => color / 2048
    :green => color / 32 % 64
    :blue => color % 32
  }
}

// A pixel of a frame, as its camera sent it. It's black if there's no frame.
pub spec fn frame_color(frame: [SentLine], x: Int, row: Int) -> Int {
  if 0 <= row < frame.size { color_at(frame[row].bytes, x) } else { 0 }
}
