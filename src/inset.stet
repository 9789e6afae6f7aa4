// The inset: a whole source, shrunk into a corner of the picture, inside a white border.
part proofs/inset

import ./panel { Source }
import ./picture { Shape }
import ./pixels { color_at }
import ./shrink { BlockSide }

pub table Corner | is_left: Bool | is_top: Bool {
  top_left       | true          | true
  top_right      | false         | true
  bottom_left    | true          | false
  bottom_right   | false         | false
}

// Each of the inset's pixels stands for a square block of the source.
pub table InsetSize | block: BlockSide {
  half              | 2
  third             | 3
  quarter           | 4
}

pub data Inset { source: Source, corner: Corner, size: InsetSize }

// The pixels from `left` up to `right`, in the rows from `top` up to `bottom`.
pub data Area { left: Size, top: Size, right: Size, bottom: Size }

// The gap between the border and the nearest edge, in a picture that's this wide or high.
fn gap(side: Size) -> Size { side / 16 }

pub fn Inset.has_pixels(self, shape: Shape) -> Bool {
  shape.width >= @size.block and shape.height >= @size.block
}

// Whether there's room for the inset's picture, its border and its gaps.
pub fn Inset.has_room(self, shape: Shape) -> Bool {
  gap(shape.width) + shape.width / @size.block + 2 <= shape.width
    and gap(shape.height) + shape.height / @size.block + 2 <= shape.height
}

// Returns where the inset's picture goes. The border is just outside that.
pub fn area_of(inset: Inset, shape: Shape) -> Area {
  proved require inset.fits(shape)
  claim result.left == inset.left(shape)
    and result.right == inset.left(shape) + shape.width / inset.n()
  claim result.top == inset.top(shape)
    and result.bottom == inset.top(shape) + shape.height / inset.n()
  claim 0 < result.left < result.right < shape.width
  claim 0 < result.top < result.bottom < shape.height

  (width, height) = (shape.width / inset.size.block, shape.height / inset.size.block)
  (across, down) = (gap(shape.width) + 1, gap(shape.height) + 1)
  left = if inset.corner.is_left { across } else { shape.width - across - width }
  top = if inset.corner.is_top { down } else { shape.height - down - height }
  Area { left, top, right: left + width, bottom: top + height }
}

// Puts the inset over one line of a picture. `shrunk` has the inset's own pixels for that line, in
// the columns where they go.
internal fn Inset.draw(self, shape: Shape, row: Size, shrunk: [u8], edit line: [u8]) {
  require line.size == shape.line_size(), shrunk.size == line.size
  proved require @fits(shape)
  claim every x in 0..shape.width {
    color_at(line, x) == @drawn(shape, x, row, color_at(shrunk, x), behind: color_at(old line, x))
  }

  Area { left, top, right, bottom } = area_of(self, shape)
  if top - 1 <= row <= bottom { line[2 * (left - 1)..2 * (right + 1)].fill(0xff) }
  if top <= row < bottom {
    line[2 * left..2 * right].copy_from(shrunk[2 * left..2 * right])
  }
}

// What a pixel becomes when the inset is put over it.
pub spec fn Inset.drawn(self, shape: Shape, x: Int, row: Int, shrunk: Int, behind: Int) -> Int {
  if @has_picture_at(shape, x, row) { return shrunk }
  if @covers(shape, x, row) { 0xffff } else { behind }
}

pub spec fn Inset.has_picture_at(self, shape: Shape, x: Int, row: Int) -> Bool {
  0 <= x - @left(shape) < shape.width / @n() and 0 <= row - @top(shape) < shape.height / @n()
}

// Whether a pixel is in the inset's picture or on its border.
pub spec fn Inset.covers(self, shape: Shape, x: Int, row: Int) -> Bool {
  -1 <= x - @left(shape) <= shape.width / @n() and -1 <= row - @top(shape) <= shape.height / @n()
}

// The first column of the inset's picture.
pub spec fn Inset.left(self, shape: Shape) -> Int {
  if @corner is :top_left | :bottom_left { return shape.width / 16 + 1 }
  shape.width - shape.width / 16 - 1 - shape.width / @n()
}

// The first row of the inset's picture.
pub spec fn Inset.top(self, shape: Shape) -> Int {
  if @corner is :top_left | :top_right { return shape.height / 16 + 1 }
  shape.height - shape.height / 16 - 1 - shape.height / @n()
}

// Whether a studio of this shape can show the inset. Three pixels each way are room enough.
pub spec fn Inset.fits(self, shape: Shape) -> Bool {
  shape.width / @n() > 0 and shape.height / @n() > 0 and shape.width >= 3 and shape.height >= 3
}

// How many times smaller than the studio's picture it is.
pub spec fn Inset.n(self) -> BlockSide {
  match @size {
    :half => 2
    :third => 3
    :quarter => 4
  }
}
