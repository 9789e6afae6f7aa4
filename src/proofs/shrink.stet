// A check on the rule for a block's mean, that doesn't depend on how it's worked out.
part of shrink

// Shrinking never tints or dims a flat color. So a camera that goes from black to white does that
// in the inset too.
pub proof fn a_flat_block_keeps_its_color(
  frame: [SentLine],
  n: BlockSide,
  left: Int,
  top: Int,
  color: Pixel,
) {
  require every row in top..top + n {
    every x in left..left + n { frame_color(frame, x, row) == color }
  }

  claim block_color(frame, n, left, top) == color

  prove every channel: Channel {
    mean_level(frame, channel, n, left, top) == level(color, channel)
  } by {
    flat_rows(frame, channel, left, top, n, n, color)
  }
}

proof fn flat_rows(
  frame: [SentLine],
  channel: Channel,
  left: Int,
  top: Int,
  columns: Size,
  rows: Size,
  color: Pixel,
) {
  require every row in top..top + rows {
    every x in left..left + columns { frame_color(frame, x, row) == color }
  }

  claim block_total(frame, channel, left, top, columns, rows)
    == rows * columns * level(color, channel)

  if rows > 0 {
    flat_rows(frame, channel, left, top, columns, rows - 1, color)
    flat_row(frame, channel, left, top + rows - 1, columns, color)
  }
}

proof fn flat_row(
  frame: [SentLine],
  channel: Channel,
  left: Int,
  row: Int,
  columns: Size,
  color: Pixel,
) {
  require every x in left..left + columns { frame_color(frame, x, row) == color }
  claim row_total(frame, channel, left, row, columns) == columns * level(color, channel)

  if columns > 0 { flat_row(frame, channel, left, row, columns - 1, color) }
}
