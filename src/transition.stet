// Wipes and dissolves, worked out a line at a time.
import ./picture { Shape, Side }
import ./pixels { Weight, blended, color_at, full_weight }

// The last three open from the middle of the picture.
pub type Wipe = left_to_right | top_to_bottom | box | diamond | iris

pub type Effect = dissolve | wipe(Wipe)

// How many pictures a transition takes. The last of them is all the incoming source.
pub type Frames = Int where 1 <= it <= 0xffff_ffff

pub data Transition { effect: Effect, frames: Frames, done: Size = 0 } where done < frames

// How one line is mixed. From `start` up to `end` the incoming source has this weight, and the
// outgoing one has the rest.
pub data LineMix { start: Size, end: Size, weight: Weight = full_weight } where start <= end

pub const unmixed = LineMix { start: 0, end: 0 }

internal fn Transition.line_mix(self, shape: Shape, row: Size) -> LineMix {
  require row < shape.height
  claim result.end <= shape.width
  claim every x in 0..shape.width { result.weight_at(x) == @weight_at(shape, x, row) }

  match @effect {
    :dissolve => LineMix { start: 0, end: shape.width, weight: @part_of(full_weight) }
    :wipe(wipe) => @wipe_line(wipe, shape, row)
  }
}

fn Transition.wipe_line(self, wipe: Wipe, shape: Shape, row: Size) -> LineMix {
  require row < shape.height
  claim result.end <= shape.width and result.weight == full_weight
  claim every x in 0..shape.width {
    (result.start <= x < result.end) == @is_open(wipe, shape, x, row)
  }

  Shape { width, height } = shape

  // Distances from the middle are in half pixels, so that odd and even sizes are both symmetrical.
  rise = (2 * row + 1 - height).abs()
  match wipe {
    :left_to_right => LineMix { start: 0, end: @part_of(width) }
    :top_to_bottom => LineMix { start: 0, end: if row < @part_of(height) { width } else { 0 } }
    :box => if rise < @part_of(height) { centered(width, @part_of(width)) } else { unmixed }
    :diamond => centered(width, @part_of(width + height) - rise)
    :iris => {
      radius = @part_of((width * width + height * height).isqrt())
      if rise >= radius { return unmixed }
      centered(width, (radius * radius - rise * rise - 1).isqrt() + 1)
    }
  }
}

// Returns as much of a distance or a weight as the transition has covered.
fn Transition.part_of(self, whole: Int) -> Int {
  require 0 <= whole <= 2 * 0xffff
  claim 0 <= result <= whole

  whole * @done / @frames
}

// Opens the pixels whose centers are less than `reach` half pixels from the middle of the line.
fn centered(width: Side, reach: Int) -> LineMix {
  claim result.end <= width and result.weight == full_weight
  claim every x in 0..width {
    (result.start <= x < result.end) == ((2 * x + 1 - width).abs() < reach)
  }

  if reach <= 0 { return unmixed }
  margin = max(width - reach + 1, 0) / 2
  LineMix { start: margin, end: width - margin }
}

// Writes one mixed line. Only a dissolve needs arithmetic, and the rest is copied.
pub fn LineMix.render(self, outgoing: [u8], incoming: [u8], edit out: [u8]) {
  require outgoing.size == out.size, incoming.size == out.size, 2 * @end <= out.size
  claim every x in 0..out.size / 2 {
    color_at(out, x) == blended(color_at(outgoing, x), color_at(incoming, x), @weight_at(x))
  }

  (start, end) = (2 * @start, 2 * @end)
  out[..start].copy_from(outgoing[..start])
  out[end..].copy_from(outgoing[end..])
  if @weight == full_weight {
    out[start..end].copy_from(incoming[start..end])
  } else {
    pixels.dissolve(outgoing[start..end], incoming[start..end], @weight, edit out[start..end])
  }
}

// The incoming source's weight in one pixel.
pub spec fn LineMix.weight_at(self, x: Int) -> Int {
  if @start <= x < @end { @weight } else { 0 }
}

// The same, from the effect's geometry.
pub spec fn Transition.weight_at(self, shape: Shape, x: Int, row: Int) -> Int {
  :wipe(wipe) = @effect else return 32 * @done / @frames
  if @is_open(wipe, shape, x, row) { 32 } else { 0 }
}

spec fn Transition.is_open(self, wipe: Wipe, shape: Shape, x: Int, row: Int) -> Bool {
  Shape { width, height } = shape
  (across, down) = ((2 * x + 1 - width).abs(), (2 * row + 1 - height).abs())
  radius = (width * width + height * height).isqrt() * @done / @frames
  match wipe {
    :left_to_right => x < width * @done / @frames
    :top_to_bottom => row < height * @done / @frames
    :box => across < width * @done / @frames and down < height * @done / @frames
    :diamond => across + down < (width + height) * @done / @frames
    :iris => across * across + down * down < radius * radius
  }
}
