// What the picture that's being scanned is made of. It's fixed at the top line, so the lamps are
// right for the whole picture before any of it has gone out.
part proofs/scene

import ./caption { Caption }
import ./inset { Area, area_of }
import ./panel { Panel, Source }
import ./picture { Shape }
import ./pixels { blended, color_at, full_weight }
import ./transition { LineMix, unmixed }

// The ways for a source to be in the program: going out on the program bus, coming in on the
// preview bus, or in the inset. One source can have several.
pub type Role = outgoing | incoming | inset

type Layers { shape: Shape, panel: Panel, caption: Caption } where caption.letters.shape == shape
  claim if @panel.inset is some(chosen) { chosen.fits(@shape) }

pub type Scene { layers: Layers, shows_outgoing: Bool, shows_incoming: Bool, shows_inset: Bool }
  claim @shows_outgoing == @layers.is_seen(:outgoing)
  claim @shows_incoming == @layers.is_seen(:incoming)
  claim @shows_inset == @layers.is_seen(:inset)

pub fn Scene.new(shape: Shape) -> Scene {
  claim result.shape() == shape and result.panel() == Panel {}

  layers = Layers { shape, panel: Panel {}, caption: Caption.new(shape) }
  (shows_outgoing, shows_incoming) = (layers.find_pixel(:outgoing), layers.find_pixel(:incoming))
  Scene { layers, shows_outgoing, shows_incoming, shows_inset: false }
}

pub fn Scene.shape(self) -> Shape { @layers.shape }

pub fn Scene.panel(self) -> Panel { @layers.panel }

pub spec fn Scene.caption(self) -> Caption { @layers.caption }

// Starts a picture. If the caption is new, the scene takes it, and gives back its old buffer.
pub fn Scene.begin(edit self, panel: Panel, edit caption: Caption, is_new: Bool) {
  require caption.letters.shape == @shape()
  proved require if panel.inset is some(chosen) { chosen.fits(@shape()) }
  claim @shape() == (old self).shape() and @panel() == panel and caption.letters.shape == @shape()
  claim identical(@caption(), if is_new { old caption } else { (old self).caption() })

  @layers.panel = panel
  if is_new { swap(edit @layers.caption, edit caption) }
  @shows_outgoing = @layers.find_pixel(:outgoing)
  @shows_incoming = @layers.find_pixel(:incoming)
  @shows_inset = @layers.find_pixel(:inset)
}

// Whether any pixel of the program takes anything from this source.
pub fn Scene.shows(self, source: Source) -> Bool {
  claim result == @has_pixel_from(source)

  @seen_as(:outgoing) == source or @seen_as(:incoming) == source or @seen_as(:inset) == source
}

// Returns the source that has this role, if any of it can be seen there.
pub fn Scene.seen_as(self, role: Role) -> Source? {
  claim result == @source_seen_as(role)

  match role {
    :outgoing => if @shows_outgoing { @panel().program } else { none }
    :incoming => if @shows_incoming { @panel().preview } else { none }
    :inset => if @shows_inset { @panel().inset?.source } else { none }
  }
}

// The line pipeline, which makes a line of each output from a line of each bus and of the inset.
pub fn Scene.render(
  self,
  row: Size,
  outgoing: [u8],
  incoming: [u8],
  shrunk: [u8],
  edit program: [u8],
  edit preview: [u8],
) {
  require row < @shape().height, program.size == @shape().line_size(), preview.size == program.size
  require outgoing.size == program.size, incoming.size == program.size, shrunk.size == program.size
  claim every x in 0..@shape().width {
    color_at(program, x)
      == @program_color(x, row, color_at(outgoing, x), color_at(incoming, x), color_at(shrunk, x))
  }

  claim every x in 0..@shape().width {
    color_at(preview, x) == @preview_color(x, row, color_at(incoming, x), color_at(shrunk, x))
  }

  @layers.line_mix(row).render(outgoing, incoming, edit program)
  if @panel().program_inset() is some(inset) { inset.draw(@shape(), row, shrunk, edit program) }
  if @panel().program_has_caption() { @layers.caption.key(@panel().band, row, edit program) }

  preview.copy_from(incoming)
  if @panel().preview_inset() is some(inset) { inset.draw(@shape(), row, shrunk, edit preview) }
  if @panel().preview_has_caption() { @layers.caption.key(@panel().band, row, edit preview) }
}

fn Layers.line_mix(self, row: Size) -> LineMix {
  require row < @shape.height
  claim result.end <= @shape.width
  claim every x in 0..@shape.width {
    result.weight_at(x)
      == if @panel.transition is some(running) { running.weight_at(@shape, x, row) } else { 0 }
  }

  if @panel.transition is some(transition) { transition.line_mix(@shape, row) } else { unmixed }
}

// Looks for a pixel of the program that takes something from the source in this role. That's nearly
// always the first one tried, so it costs at most a few steps for each line.
fn Layers.find_pixel(self, role: Role) -> Bool {
  claim result == @is_seen(role)

  area = @area_for(role) else return false
  for row in area.top..area.bottom {
    if @find_in_line(role, area, row) { return true }
  }

  false
}

// Returns the part of the program in which this role might be seen, if there is one.
fn Layers.area_for(self, role: Role) -> Area? {
  whole = Area { left: 0, top: 0, right: @shape.width, bottom: @shape.height }
  match role {
    :outgoing => whole
    :incoming => if @panel.transition is none { none } else { whole }
    :inset => area_of(try @panel.program_inset(), @shape)
  }
}

fn Layers.find_in_line(self, role: Role, area: Area, row: Size) -> Bool {
  proved require @area_for(role) == area, area.top <= row < area.bottom
  claim result == @is_seen_in_line(role, row)

  match role {
    :outgoing => {
      mix = @line_mix(row)
      @shows_main(row, area.left, mix.start)
        or @shows_main(row, mix.end, area.right)
        or (mix.weight < full_weight and @shows_main(row, mix.start, mix.end))
    }
    :incoming => {
      mix = @line_mix(row)
      mix.weight > 0 and @shows_main(row, mix.start, mix.end)
    }
    :inset => @shows_past_caption(row, area.left, area.right)
  }
}

// Whether the inset and the caption leave the main picture showing in any of these pixels.
fn Layers.shows_main(self, row: Size, start: Size, end: Size) -> Bool {
  require row < @shape.height, end <= @shape.width
  claim result == any x in start..end { @is_main_uncovered(x, row) }

  inset = @panel.program_inset() else return @shows_past_caption(row, start, end)
  area = area_of(inset, @shape)
  if row < area.top - 1 or row > area.bottom { return @shows_past_caption(row, start, end) }
  @shows_past_caption(row, start, min(end, area.left - 1))
    or @shows_past_caption(row, max(start, area.right + 1), end)
}

// Whether the caption leaves any of these pixels of the program uncovered.
fn Layers.shows_past_caption(self, row: Size, start: Size, end: Size) -> Bool {
  require row < @shape.height, end <= @shape.width
  claim result == any x in start..end { @is_uncovered(x, row) }

  if not @panel.program_has_caption() { return start < end }
  if @caption.band_hides(@panel.band, row) { return false }
  for x in start..end {
    if not @caption.letter_hides(x, row) { return true }
  }

  false
}

// The rule for the outputs, given each bus's color and the inset's at one pixel.

pub spec fn Scene.program_color(
  self,
  x: Int,
  row: Int,
  outgoing: Int,
  incoming: Int,
  shrunk: Int,
) -> Int {
  if row < 0 or row >= @shape().height { return 0 }
  mixed = blended(outgoing, incoming, @layers.line_mix(row).weight_at(x))
  behind = if @panel().program_inset() is some(inset) {
    inset.drawn(@shape(), x, row, shrunk, mixed)
  } else {
    mixed
  }

  if @panel().caption == :on_air { @caption().keyed(@panel().band, behind, x, row) } else { behind }
}

pub spec fn Scene.preview_color(self, x: Int, row: Int, incoming: Int, shrunk: Int) -> Int {
  behind = if @panel().preview_inset() is some(inset) {
    inset.drawn(@shape(), x, row, shrunk, incoming)
  } else {
    incoming
  }

  if @panel().caption == :off { behind } else { @caption().keyed(@panel().band, behind, x, row) }
}

// Whether this pixel of the program changes when a source goes from black to white, while the
// others are black.
pub spec fn Scene.lights_up(self, source: Source, x: Int, row: Int) -> Bool {
  outgoing = if @panel().program == source { 0xffff } else { 0 }
  incoming = if @panel().preview == source { 0xffff } else { 0 }
  shrunk = if @panel().inset?.source == source { 0xffff } else { 0 }
  @program_color(x, row, outgoing, incoming, shrunk) != @program_color(x, row, 0, 0, 0)
}

// The rule for the lamps, a pixel at a time.

pub spec fn Scene.has_pixel_from(self, source: Source) -> Bool {
  (@layers.panel.program == source and @layers.is_seen(:outgoing))
    or (@layers.panel.preview == source and @layers.is_seen(:incoming))
    or (@layers.panel.inset?.source == source and @layers.is_seen(:inset))
}

pub spec fn Scene.source_seen_as(self, role: Role) -> Source? {
  match role {
    :outgoing => if @layers.is_seen(:outgoing) { @layers.panel.program } else { none }
    :incoming => if @layers.is_seen(:incoming) { @layers.panel.preview } else { none }
    :inset => if @layers.is_seen(:inset) { @layers.panel.inset?.source } else { none }
  }
}

spec fn Layers.is_seen(self, role: Role) -> Bool {
  any row in 0..@shape.height { @is_seen_in_line(role, row) }
}

spec fn Layers.is_seen_in_line(self, role: Role, row: Int) -> Bool {
  any x in 0..@shape.width { @is_seen_at(role, x, row) }
}

spec fn Layers.is_seen_at(self, role: Role, x: Int, row: Int) -> Bool {
  match role {
    :outgoing => @is_main_uncovered(x, row) and @line_mix(row).weight_at(x) < 32
    :incoming => @is_main_uncovered(x, row) and @line_mix(row).weight_at(x) > 0
    :inset => @is_inset_uncovered(x, row)
  }
}

spec fn Layers.is_main_uncovered(self, x: Int, row: Int) -> Bool {
  @is_uncovered(x, row)
    and not (@panel.program_inset() is some(inset) and inset.covers(@shape, x, row))
}

spec fn Layers.is_inset_uncovered(self, x: Int, row: Int) -> Bool {
  @is_uncovered(x, row)
    and @panel.program_inset() is some(inset)
    and inset.has_picture_at(@shape, x, row)
}

// Whether neither a letter nor a solid band covers this pixel of the program.
spec fn Layers.is_uncovered(self, x: Int, row: Int) -> Bool {
  0 <= x < @shape.width
    and 0 <= row < @shape.height
    and not (@panel.caption == :on_air and @caption.letter_hides(x, row))
    and not (@panel.caption == :on_air and @panel.band == :solid and @caption.has_band(row))
}
