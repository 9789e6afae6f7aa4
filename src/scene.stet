// What the picture that's being scanned is made of. It's fixed at the top line, so the lamps are
// right for the whole picture before any of it has gone out.
import ./panel { Panel, Source }
import ./picture { Shape }
import ./pixels { full_weight }
import ./transition { LineMix, unmixed }

// The program bus, whose source is going out, and the preview bus, whose source is coming in.
type Bus = outgoing | incoming

pub type Scene {
  pub readonly shape: Shape,
  pub readonly panel: Panel,
  shows_outgoing: Bool,
  shows_incoming: Bool,
}
  claim @shows_outgoing == is_seen(@shape, @panel, :outgoing)
  claim @shows_incoming == is_seen(@shape, @panel, :incoming)

pub fn Scene.new(shape: Shape, panel: Panel) -> Scene {
  claim result.shape == shape and result.panel == panel

  Scene {
    shape,
    panel,
    shows_outgoing: find_pixel(shape, panel, :outgoing),
    shows_incoming: find_pixel(shape, panel, :incoming),
  }
}

// Whether any pixel of the program takes anything from this source.
pub fn Scene.shows(self, source: Source) -> Bool {
  claim result == @has_pixel_from(source)

  (@shows_outgoing and @panel.program == source) or (@shows_incoming and @panel.preview == source)
}

// Makes a line of each output from a line of each bus.
pub fn Scene.render(
  self,
  row: Size,
  outgoing: [u8],
  incoming: [u8],
  edit program: [u8],
  edit preview: [u8],
) {
  require row < @shape.height, program.size == @shape.line_size(), preview.size == program.size
  require outgoing.size == program.size, incoming.size == program.size

  line_mix(@shape, @panel, row).render(outgoing, incoming, edit program)
  preview.copy_from(incoming)
}

fn line_mix(shape: Shape, panel: Panel, row: Size) -> LineMix {
  require row < shape.height
  claim result.end <= shape.width

  if panel.transition is some(transition) { transition.line_mix(shape, row) } else { unmixed }
}

// Looks for a pixel of the program that takes something from this bus.
fn find_pixel(shape: Shape, panel: Panel, bus: Bus) -> Bool {
  claim result == is_seen(shape, panel, bus)

  for row in 0..shape.height {
    if find_in_line(line_mix(shape, panel, row), shape.width, bus) { return true }
  }

  false
}

fn find_in_line(mix: LineMix, width: Size, bus: Bus) -> Bool {
  require mix.end <= width
  claim result == is_seen_in_line(mix, width, bus)

  // If a pixel shows the bus, then one of these three does.
  prove if width > 0 { share(mix, 0, bus) >= 0 and share(mix, width - 1, bus) >= 0 }
  prove share(mix, mix.start, bus) >= 0

  match bus {
    :incoming => mix.weight > 0 and mix.start < mix.end
    :outgoing =>
      mix.start > 0 or mix.end < width or (mix.weight < full_weight and mix.start < mix.end)
  }
}

// The rule for the lamps, a pixel at a time.

pub spec fn Scene.has_pixel_from(self, source: Source) -> Bool {
  (@panel.program == source and is_seen(@shape, @panel, :outgoing))
    or (@panel.preview == source and is_seen(@shape, @panel, :incoming))
}

spec fn is_seen(shape: Shape, panel: Panel, bus: Bus) -> Bool {
  any row in 0..shape.height {
    is_seen_in_line(line_mix(shape, panel, row), shape.width, bus)
  }
}

spec fn is_seen_in_line(mix: LineMix, width: Int, bus: Bus) -> Bool {
  any x in 0..width { share(mix, x, bus) > 0 }
}

spec fn share(mix: LineMix, x: Int, bus: Bus) -> Int {
  if bus == :incoming { mix.weight_at(x) } else { 32 - mix.weight_at(x) }
}
