// One frame's pixels, in a buffer that never changes size.
import ./pixels { Pixel, color_at }

// A width or a height, in pixels.
pub type Side = Int where 1 <= it <= 0xffff

pub data Shape { width: Side, height: Side }

// How many bytes a line takes.
pub fn Shape.line_size(self) -> Size { 2 * @width }

pub type Picture { pub readonly shape: Shape, pub readonly bytes: List<u8> }
  where bytes.size == 2 * shape.width * shape.height

// Returns a black picture.
pub fn Picture.new(shape: Shape) -> Picture {
  claim result.shape == shape and result.is_black()

  Picture { shape, bytes: List.filled(2 * shape.width * shape.height, u8(0)) }
}

pub fn Picture.line(self, row: Size) -> [u8] {
  require row < @shape.height
  claim result.size == @shape.line_size()
  claim if is_stencil(@bytes) { is_stencil(result) }

  start = row * @shape.line_size()
  @bytes[start..start + @shape.line_size()]
}

pub fn Picture.set_line(edit self, row: Size, line: [u8]) {
  require row < @shape.height, line.size == @shape.line_size()
  claim @shape == old @shape and @line(row) == line
  claim every other in 0..@shape.height { other == row or @line(other) == (old self).line(other) }

  start = row * @shape.line_size()
  @bytes[start..start + line.size].copy_from(line)
}

// Whether the top `rows` lines of two pictures are the same.
pub fn Picture.has_same_top(self, other: Picture, rows: Size) -> Bool {
  require other.shape == @shape, rows <= @shape.height
  claim result == every row in 0..rows { @line(row) == other.line(row) }

  for row in 0..rows {
    if @line(row) != other.line(row) { return false }
  }

  true
}

pub fn Picture.clear(edit self) {
  claim @shape == old @shape and @is_black()

  @bytes.fill(0)
}

pub fn Picture.fill_square(edit self, left: Size, top: Size, side: Side, color: Pixel) {
  require left + side <= @shape.width, top + side <= @shape.height
  claim @shape == old @shape
  claim if color == pixels.white and is_stencil(old @bytes) { is_stencil(@bytes) }

  for y in top..top + side {
    for x in left..left + side { pixels.set_pixel(edit @bytes, y * @shape.width + x, color) }
  }
}

pub spec fn Picture.is_black(self) -> Bool {
  every byte in @bytes { byte == 0 }
}

// Whether every pixel is black or white.
pub spec fn is_stencil(bytes: [u8]) -> Bool {
  every x in 0..bytes.size / 2 { color_at(bytes, x) == 0 or color_at(bytes, x) == 0xffff }
}
