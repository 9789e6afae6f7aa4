// The inset: its buttons, its place and colors, and what it does to the lamps and the sound.
//
// The preview starts out black in these tests, so that only the inset can bring camera 1 in.
import ../src/plain { line_of, plain_mean, plain_place }
import ../studio { Button, Corner, Counts, Inset, InsetMode, InsetSize, Pixel, Source, Studio }
import ./rig {
  Pictures, blue, delay_after, empty_studio, flat, green, lamps, levels, ready_studio, red, scan,
  scan_rows, send, show_caption, white, yellow,
}

fn put_on_air(edit mixer: Studio, inset: Inset) {
  mixer.press(:choose_inset(inset))
  mixer.press(:inset(:on_air))
}

// A picture with a flat inset, given the first and last columns and rows of its border.
fn framed(color: Pixel, on: Pixel, columns: (Int, Int), rows: (Int, Int)) -> List<Pixel> {
  List.filled_by(160 * 120, at => {
    (x, y) = (at % 160, at / 160)
    if columns.0 < x < columns.1 and rows.0 < y < rows.1 { return color }
    if columns.0 <= x <= columns.1 and rows.0 <= y <= rows.1 { white } else { on }
  })
}

const signer = Inset { source: :camera(1), corner: :top_right, size: :third }

test "a new studio's inset is off, and its choice and its mode are set separately" {
  var mixer = ready_studio(preview: :black)
  expect mixer.panel.inset is none and mixer.panel.inset_mode == :off
  mixer.press(:choose_inset(signer))
  expect mixer.panel.inset == signer and mixer.panel.inset_mode == :off

  mode = each(InsetMode.all)
  mixer.press(:inset(mode))
  expect mixer.panel.inset == signer and mixer.panel.inset_mode == mode
  other = Inset { source: :black, corner: :bottom_left, size: :half }
  mixer.press(:choose_inset(other))
  expect mixer.panel.inset == other and mixer.panel.inset_mode == mode
}

test "the other buttons leave the inset's settings alone" {
  var mixer = ready_studio(preview: :black)
  mixer.press(:choose_inset(signer))
  mixer.press(:inset(:on_air))
  mixer.press(each(Button.cut, :auto(:dissolve, 1), :program(:black), :caption(:cued)))
  expect mixer.panel.inset == signer and mixer.panel.inset_mode == :on_air
}

test "an inset with no camera, no pixels or no room is refused, and the old one stays" {
  var mixer = ready_studio(3, 3, preview: :black)
  mixer.press(:choose_inset(signer))
  before = mixer.panel
  expect mixer.press(:choose_inset(Inset { ..signer, size: :quarter })) fails :inset_has_no_pixels
  expect mixer.press(:choose_inset(Inset { ..signer, source: :camera(3) })) fails :no_such_camera
  expect mixer.panel == before

  (width, height) = each((2, 2), (2, 120), (160, 2))
  mixer = ready_studio(width, height, preview: :black)
  expect mixer.press(:choose_inset(Inset { ..signer, size: :half })) fails :no_room_for_inset
  expect mixer.press(:choose_inset(signer)) fails :inset_has_no_pixels
  expect mixer.panel.inset is none
}

test "a cued inset is on the preview, and changes nothing on air" {
  var mixer = ready_studio(preview: :black)
  mixer.press(:choose_inset(signer))
  expect scan(edit mixer) == Pictures { program: flat(red), preview: flat(0) }

  mixer.press(:inset(:cued))
  expect scan(edit mixer)
    == Pictures { program: flat(red), preview: framed(blue, 0, (95, 149), (7, 48)) }
  expect lamps(mixer) == [true, false, false]
}

test "an inset shows nothing until one is chosen" {
  var mixer = ready_studio(preview: :black)
  mixer.press(:inset(each(InsetMode.all)))
  expect scan(edit mixer) == Pictures { program: flat(red), preview: flat(0) }
}

test "a black inset keeps nothing of the camera that was there before" {
  var mixer = ready_studio(preview: :black)
  for button in [Button.preview(:camera(2)), :choose_inset(signer), :inset(:cued)] {
    mixer.press(button)
  }

  _ = scan(edit mixer)
  mixer.press(:choose_inset(Inset { ..signer, source: :black }))
  expect scan(edit mixer).preview == framed(0, green, (95, 149), (7, 48))
}

test "an inset on air is on both pictures, and lights its camera's lamp until it's taken off" {
  var mixer = ready_studio(preview: :black)
  put_on_air(edit mixer, signer)
  expect scan(edit mixer) == Pictures {
    program: framed(blue, red, (95, 149), (7, 48)),
    preview: framed(blue, 0, (95, 149), (7, 48)),
  }

  expect lamps(mixer) == [true, true, false]
  mixer.press(:inset(:off))
  expect lamps(mixer) == [true, true, false]
  expect scan(edit mixer).program == flat(red) and lamps(mixer) == [true, false, false]
}

test "each pixel of the inset is the rounded mean of a block" {
  (size, mean) = each((InsetSize.half, levels(8, 17, 8)), (InsetSize.third, levels(4, 7, 4)))
  var mixer = ready_studio(preview: :black), frame = flat(0)
  frame[0] = white
  frame[160 + 1] = levels(1, 3, 2)
  for row in 0..120 {
    mixer.receive_line(1, 1, row, line_of(frame[160 * row..160 * row + 160]))
  }

  put_on_air(edit mixer, Inset { source: :camera(1), corner: :top_left, size })
  expect scan(edit mixer).program[8 * 160 + 11] == mean
}

test "a wipe goes on beneath the inset, and its camera is dark until it comes out" {
  var mixer = ready_studio(preview: :black)
  put_on_air(edit mixer, Inset { source: :camera(2), corner: :top_left, size: :half })
  mixer.press(:preview(:camera(1)))
  mixer.press(:auto(:wipe(:box), 25))
  for picture in 1..=25 {
    program = scan(edit mixer).program
    expect lamps(mixer) == [picture < 25, picture >= 5, true]
    for row in 8..=67 {
      expect program[160 * row + 11..160 * row + 91] == List.filled(80, green)
    }
  }
}

test "a frame or a choice that comes partway down waits for the next picture, in the inset too" {
  var mixer = ready_studio(preview: :black)
  put_on_air(edit mixer, Inset { source: :camera(0), corner: :bottom_right, size: :half })
  top = scan_rows(edit mixer, 20).program
  send(edit mixer, 0, 1, yellow)
  mixer.press(:choose_inset(Inset { source: :camera(0), corner: :top_left, size: :half }))
  expect top + scan_rows(edit mixer, 100).program == framed(red, red, (68, 149), (51, 112))
  expect mixer.counts(0) == Counts { begun: 2, shown: 1 }
  expect scan(edit mixer).program == framed(yellow, yellow, (10, 91), (7, 68))
  expect mixer.counts(0) == Counts { begun: 2, shown: 2 }
}

test "the caption lies over the inset and its border" {
  var mixer = ready_studio(preview: :black)
  put_on_air(edit mixer, Inset { source: :camera(1), corner: :bottom_left, size: :quarter })
  expect scan(edit mixer).program == framed(blue, red, (10, 51), (81, 112))

  show_caption(edit mixer, ["Hymn 100"])
  Pictures { program, preview } = scan(edit mixer)
  for picture in [program, preview] {
    expect picture[90 * 160 + 12] == blue and picture[105 * 160 + 12] == levels(0, 0, 20)
    expect picture[105 * 160 + 10] == levels(16, 32, 20)
  }
}

test "an inset whose camera has no frame is black, and its lamp is dark until one is shown" {
  var mixer = empty_studio()
  send(edit mixer, 0, 0, red)
  put_on_air(edit mixer, signer)
  expect scan(edit mixer).program == framed(0, red, (95, 149), (7, 48))
  send(edit mixer, 1, 0, blue)
  expect lamps(mixer) == [true, false, false]
  expect scan(edit mixer).program == framed(blue, red, (95, 149), (7, 48))
  expect lamps(mixer) == [true, true, false]
}

test "an inset that fills the picture puts out the lamp of the camera beneath it" {
  var mixer = ready_studio(3, 3, preview: :black)
  put_on_air(edit mixer, Inset { ..signer, corner: each(Corner.all) })
  expect mixer.press(:choose_inset(Inset { ..signer, size: :quarter })) fails :inset_has_no_pixels
  expect mixer.press(:choose_inset(Inset { ..signer, source: :camera(3) })) fails :no_such_camera
  expect scan(edit mixer).program == List.filled(4, white) + [blue] + List.filled(4, white)
  expect lamps(mixer) == [false, true, false]
}

test "an inset that's wholly behind a letter has a dark lamp" {
  // The inset's picture is column 1 of rows 9 to 11, which is the tail of a p and the foot of a b.
  var mixer = ready_studio(7, 13, preview: :black)
  put_on_air(edit mixer, Inset { source: :camera(1), corner: :bottom_left, size: :quarter })
  mixer.press(:caption(:on_air))
  for (letter, covered) in [("p", 3), ("b", 1)] {
    mixer.load_caption([letter])
    program = scan(edit mixer).program
    expect [9, 10, 11].count(row => program[7 * row + 1] == white) == covered
    expect lamps(mixer) == [true, covered < 3, false]
  }
}

test "the sound only follows the inset when no camera can be seen in the main picture" {
  var mixer = empty_studio()
  put_on_air(edit mixer, signer)
  (program, delay) = each((Source.camera(0), 2080), (Source.black, 3200), (Source.camera(2), 3200))
  expect delay_after(edit mixer, [:program(program)]) == delay
  expect lamps(mixer) == [delay == 2080, true, false]
}

test "the sound doesn't follow an inset that's off or cued" {
  var mixer = empty_studio()
  mode = each(InsetMode.off, InsetMode.cued)
  expect delay_after(edit mixer, [:program(:black), :choose_inset(signer), :inset(mode)]) == 2880
}

test "the sound follows a camera that fades up beneath the inset" {
  var mixer = empty_studio()
  put_on_air(edit mixer, signer)
  expect delay_after(edit mixer, [:program(:black), :preview(:camera(0)), :auto(:dissolve, 2)])
    == 2080
}

test "an outgoing camera that's only seen in the inset doesn't lead the incoming one" {
  // The inset covers the bottom seven rows, and the wipe has the top nine by its third picture.
  var mixer = empty_studio(3, 15)
  put_on_air(edit mixer, Inset { source: :camera(0), corner: :bottom_left, size: :third })
  mixer.press(:preview(:camera(1)))
  mixer.press(:auto(:wipe(:top_to_bottom), 5))
  for frame, delay in [2880, 10 * 128, 5 * 128, 5 * 128] {
    _ = scan_rows(edit mixer, 1)
    expect mixer.sound_delay() == delay
    _ = scan_rows(edit mixer, 4)
    send(edit mixer, 0, frame, red)
    _ = scan_rows(edit mixer, 5)
    send(edit mixer, 1, frame, blue)
    _ = scan_rows(edit mixer, 5)
  }

  expect lamps(mixer) == [true, true, false]
}

type Small = Int where 1 <= it <= 50

// The studio of the slow model is too small to have gaps.
test "in a studio of any shape, an inset is refused or is where the plain layout puts it" (
  width: Small,
  height: Small,
  corner: Corner,
  size: InsetSize,
) {
  var mixer = ready_studio(width, height, preview: :black)
  inset = Inset { source: :camera(1), corner, size }
  if min(width, height) < max(Int(size) + 2, 3) {
    expect mixer.press(:choose_inset(inset)) fails :inset_has_no_pixels | :no_room_for_inset
    return
  }

  frame = List.filled_by(width * height, at => u16.wrap(at * 40_503))
  for row in 0..height {
    mixer.receive_line(1, 1, row, line_of(frame[width * row..width * (row + 1)]))
  }

  put_on_air(edit mixer, inset)
  expect scan(edit mixer).program == List.filled_by(width * height, at => {
    match plain_place(inset, mixer.setup.shape, at % width, at / width) {
      :outside => red
      :border => white
      :inside(block) => plain_mean(block.map(((x, y)) => frame[width * y + x]))
    }
  })
}
