// The band behind a caption's letters, and what a solid one hides from the lamps and the sound.
import ../studio { Band, Button, Inset, Panel, Pixel, Setup, Shape, Side, Studio }
import ./rig {
  Pictures, blue, delay_after, empty_studio, flat, green, lamps, levels, ready_studio, scan,
  scan_rows, send, show_caption, white,
}

const navy = levels(0, 0, 8)
const pale_blue = levels(16, 32, 20)

// Camera 0 is white here, since that shows through a band the most.
const colors = [white, blue, green]

fn solid_studio(width: Side = 160, height: Side = 120) -> Studio {
  var mixer = ready_studio(width, height, colors)
  show_caption(edit mixer, ["Hymn 100"])
  mixer.press(:band(:solid))
  mixer
}

// Returns the rows in which a column has this color.
fn rows_of(color: Pixel, picture: [Pixel], column: Size, width: Side = 160) -> List<Int> {
  rows(0, picture.size / width - 1).filter(row => picture[row * width + column] == color)
}

fn rows(first: Int, last: Int) -> List<Int> { List.filled_by(last + 1 - first, at => first + at) }

test "a new studio's band is see-through, and its button changes nothing else on the panel" {
  var mixer =
    Studio.new(Setup { shape: Shape { width: 1, height: 1 }, cameras: 0, samples_per_frame: 0 })
  expect mixer.panel.band == :see_through
  for band in [Band.solid, :solid, :see_through] {
    mixer.press(:band(band))
    expect mixer.panel == Panel { band }
  }
}

test "the band goes solid on both outputs, and back to see-through" {
  var mixer = ready_studio(colors: colors)
  show_caption(edit mixer, ["Hymn 100"])
  first = scan(edit mixer)
  expect rows_of(pale_blue, first.program, 0) == rows(100, 112)

  mixer.press(:band(:solid))
  Pictures { program, preview } = scan(edit mixer)
  for (picture, behind) in [(program, white), (preview, blue)] {
    for column in [0, 159] { expect rows_of(navy, picture, column) == rows(100, 112) }
    expect picture[103 * 160 + 56] == white
    expect picture[100 * 160..113 * 160].all(pixel => pixel == navy or pixel == white)
    expect picture[..100 * 160].all(pixel => pixel == behind)
    expect picture[113 * 160..].all(pixel => pixel == behind)
  }

  mixer.press(:band(:see_through))
  expect scan(edit mixer) == first
}

test "a solid band is shown wherever the caption is, and stays solid while that's off" {
  var mixer = solid_studio()
  mixer.press(:caption(:cued))
  cued = scan(edit mixer)
  expect cued.program == flat(white) and rows_of(navy, cued.preview, 0) == rows(100, 112)

  mixer.press(:caption(:off))
  expect scan(edit mixer).preview == flat(blue) and mixer.panel.band == :solid

  mixer.press(:caption(:on_air))
  on_air = scan(edit mixer)
  expect rows_of(navy, on_air.program, 0) == rows(100, 112) and on_air.preview == cued.preview
}

test "a band that's chosen partway down waits for the next picture" {
  var mixer = ready_studio(colors: colors)
  show_caption(edit mixer, ["Hymn 100"])
  top = scan_rows(edit mixer, 105).program
  mixer.press(:band(:solid))
  expect rows_of(pale_blue, top + scan_rows(edit mixer, 15).program, 0) == rows(100, 112)
  expect rows_of(navy, scan(edit mixer).program, 0) == rows(100, 112)
}

test "new text keeps the solid band, and no text has no band" {
  var mixer = solid_studio()
  mixer.load_caption(["Hymn 100", "Verse 1"])
  expect rows_of(navy, scan(edit mixer).program, 0) == rows(90, 112)
  mixer.load_caption([])
  expect scan(edit mixer).program == flat(white)
  mixer.load_caption(["Amen"])
  expect rows_of(navy, scan(edit mixer).program, 0) == rows(100, 112)
}

test "a dissolve goes on beneath a solid band" {
  var mixer = solid_studio()
  mixer.press(:auto(:dissolve, 4))
  for above in [levels(23, 47, 31), levels(16, 32, 31), levels(8, 16, 31), levels(0, 0, 31)] {
    program = scan(edit mixer).program
    expect program[99 * 160] == above and program[100 * 160] == navy
  }
}

test "the other buttons leave the band solid" {
  var mixer = solid_studio()
  mixer.press(each(Button.cut, :auto(:wipe(:iris), 1), :program(:black), :inset(:on_air)))
  expect rows_of(navy, scan(edit mixer).program, 0) == rows(100, 112)
  expect mixer.panel.band == :solid
}

test "a solid band lies over the inset and its border" {
  var mixer = solid_studio()
  mixer.press(:choose_inset(Inset { source: :camera(2), corner: :bottom_left, size: :half }))
  mixer.press(:inset(:on_air))
  preview = scan(edit mixer).preview
  expect rows_of(white, preview, 10) == rows(51, 99) and rows_of(green, preview, 12) == rows(52, 99)
  for column in [10, 12] {
    expect rows_of(navy, preview, column) == rows(100, 112) and preview[113 * 160 + column] == blue
  }
}

test "a solid band reaches both edges of a picture that isn't a whole number of words wide" {
  var mixer = solid_studio(323, 240)
  program = scan(edit mixer).program
  for column in [0, 322] {
    expect rows_of(navy, program, column, width: 323) == rows(198, 223)
    expect program[197 * 323 + column] == white and program[224 * 323 + column] == white
  }
}

// The band of n lines takes the rows from 110 - 10n to 112.
fn verse(lines: Size) -> List<Str> { List.filled(lines, "Alleluia"[..]) }

// This inset's picture takes rows 82 to 111.
const low_inset = Inset { source: :camera(2), corner: :bottom_left, size: :quarter }

test "an inset that's wholly behind a solid band on air has a dark lamp" {
  var mixer = solid_studio()
  mixer.load_caption(verse(3))
  mixer.press(:choose_inset(low_inset))
  mixer.press(:inset(:on_air))
  _ = scan_rows(edit mixer, 20)
  expect lamps(mixer) == [true, false, false]

  // Each of these brings some of the inset out, from the next picture.
  match each(0..4) {
    0 => mixer.press(:band(:see_through))
    1 => mixer.press(:caption(:cued))
    2 => mixer.load_caption(verse(2))
    else => mixer.load_caption([])
  }

  _ = scan_rows(edit mixer, 100)
  expect lamps(mixer) == [true, false, false]
  _ = scan_rows(edit mixer, 1)
  expect lamps(mixer) == [true, false, true]
}

test "a wipe's camera is dark until it comes out from behind a solid band" {
  var mixer = solid_studio()
  mixer.load_caption(verse(6))
  mixer.press(:auto(:wipe(:box), 25))
  for picture in 1..=25 {
    program = scan(edit mixer).program
    expect lamps(mixer) == [picture < 25, picture >= 5, false]
    expect program.has(blue) == (picture >= 5)
  }
}

test "a solid band that fills the picture puts out every lamp, even with a blank line on it" {
  var mixer = empty_studio(7, 13)
  send(edit mixer, 0, 0, white)
  show_caption(edit mixer, [""])
  mixer.press(:band(:solid))
  expect scan(edit mixer).program == List.filled(7 * 13, navy)
  expect lamps(mixer) == [false, false, false]
}

test "the sound doesn't follow a camera that's wholly behind a solid band" {
  var mixer = empty_studio()
  mixer.load_caption(verse(6))
  mixer.press(:program(:black))
  for button in each(
    [Button.choose_inset(Inset { ..low_inset, source: :camera(1) }), :inset(:on_air)],
    [Button.preview(:camera(1)), :auto(:wipe(:box), 25)],
  ) {
    mixer.press(button)
  }

  (band, delay) = each((Band.see_through, 3200), (Band.solid, 2880))
  expect delay_after(edit mixer, [:caption(:on_air), :band(band)]) == delay
  expect lamps(mixer) == [false, band == :see_through, false]
}
