// The inset: a whole source, shrunk into a corner of the picture, inside a white border.
import ./panel { Source }
import ./picture { Shape }
import ./shrink { BlockSide }

pub table Corner | is_left: Bool | is_top: Bool {
  top_left       | true          | true
  top_right      | false         | true
  bottom_left    | true          | false
  bottom_right   | false         | false
}

// Each of the inset's pixels stands for a square block of the source.
pub table InsetSize | block: BlockSide {
  half              | 2
  third             | 3
  quarter           | 4
}

pub data Inset { source: Source, corner: Corner, size: InsetSize }

// The gap between the border and the nearest edge, in a picture that's this wide or high.
fn gap(side: Size) -> Size { side / 16 }

pub fn Inset.has_pixels(self, shape: Shape) -> Bool {
  shape.width >= @size.block and shape.height >= @size.block
}

// Whether there's room for the inset's picture, its border and its gaps.
pub fn Inset.has_room(self, shape: Shape) -> Bool {
  gap(shape.width) + shape.width / @size.block + 2 <= shape.width
    and gap(shape.height) + shape.height / @size.block + 2 <= shape.height
}

// Whether a studio of this shape can show the inset. Three pixels each way are room enough.
pub spec fn Inset.fits(self, shape: Shape) -> Bool {
  shape.width / @n() > 0 and shape.height / @n() > 0 and shape.width >= 3 and shape.height >= 3
}

// How many times smaller than the studio's picture it is.
pub spec fn Inset.n(self) -> BlockSide {
  match @size {
    :half => 2
    :third => 3
    :quarter => 4
  }
}
