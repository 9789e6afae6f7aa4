// The cases of the ticket that added the inset, as the package's users see them.
import ../src/plain { line_of }
import ../studio { Button, Inset, InsetMode, Pixel, Setup, Shape, Side, Studio }

const red: Pixel = 0xf800
const green: Pixel = 0x07e0
const blue: Pixel = 0x001f
const white: Pixel = 0xffff

data Pictures { program: List<Pixel> = [], preview: List<Pixel> = [] }

fn scan(edit mixer: Studio, rows: Size = 120) -> Pictures {
  var pictures = Pictures {}
  for _ in 0..rows {
    var program = List.filled(mixer.setup.shape.line_size(), u8(0xaa)), preview = copy program
    var sound = List.filled(mixer.samples_in_line(), i16(0))
    mixer.scan_line(copy sound, edit program, edit preview, edit sound)
    pictures.program.append(program.load_le16s(pixel => pixel))
    pictures.preview.append(preview.load_le16s(pixel => pixel))
  }

  pictures
}

fn lamps(mixer: Studio) -> List<Bool> { List.filled_by(3, camera => mixer.is_lamp_lit(camera)) }

fn flat(color: Pixel) -> List<Pixel> { List.filled(160 * 120, color) }

// A picture with a flat inset, given the first and last columns and rows of its border.
fn framed(color: Pixel, on: Pixel, columns: (Int, Int), rows: (Int, Int)) -> List<Pixel> {
  List.filled_by(160 * 120, at => {
    (x, y) = (at % 160, at / 160)
    if columns.0 < x < columns.1 and rows.0 < y < rows.1 { return color }
    if columns.0 <= x <= columns.1 and rows.0 <= y <= rows.1 { white } else { on }
  })
}

fn send(edit mixer: Studio, camera: Size, frame: Int, color: Pixel) {
  line = line_of(List.filled(mixer.setup.shape.width, color))
  for row in 0..mixer.setup.shape.height { mixer.receive_line(camera, frame, row, line) }
}

// Camera 0 is on the program, and no camera has sent anything.
fn empty_studio(width: Side = 160, height: Side = 120) -> Studio {
  var mixer =
    Studio.new(Setup { shape: Shape { width, height }, cameras: 3, samples_per_frame: 1920 })
  mixer.press(:program(:camera(0)))
  mixer
}

// The cameras have each sent a frame, of red, blue and green.
fn ready_studio(width: Side = 160, height: Side = 120) -> Studio {
  var mixer = empty_studio(width, height)
  for camera, color in [red, blue, green] { send(edit mixer, camera, 0, color) }
  mixer
}

const signer = Inset { source: :camera(1), corner: :top_right, size: :third }

test "a new studio's inset is off, and its choice and its mode are set separately" {
  var mixer = ready_studio()
  expect mixer.panel.inset is none and mixer.panel.inset_mode == :off
  mixer.press(:choose_inset(signer))
  expect mixer.panel.inset == signer and mixer.panel.inset_mode == :off

  mode = each(InsetMode.all)
  mixer.press(:inset(mode))
  expect mixer.panel.inset == signer and mixer.panel.inset_mode == mode
  other = Inset { source: :black, corner: :bottom_left, size: :half }
  mixer.press(:choose_inset(other))
  expect mixer.panel.inset == other and mixer.panel.inset_mode == mode
}

test "the other buttons leave the inset's settings alone" {
  var mixer = ready_studio()
  mixer.press(:choose_inset(signer))
  mixer.press(:inset(:on_air))
  mixer.press(each(Button.cut, :auto(:dissolve, 1), :program(:black), :caption(:cued)))
  expect mixer.panel.inset == signer and mixer.panel.inset_mode == :on_air
}

test "an inset with no camera, no pixels or no room is refused, and the old one stays" {
  var mixer = ready_studio(3, 3)
  mixer.press(:choose_inset(signer))
  before = mixer.panel
  expect mixer.press(:choose_inset(Inset { ..signer, size: :quarter })) fails :inset_has_no_pixels
  expect mixer.press(:choose_inset(Inset { ..signer, source: :camera(3) })) fails :no_such_camera
  expect mixer.panel == before

  (width, height) = each((2, 2), (2, 120), (160, 2))
  mixer = ready_studio(width, height)
  expect mixer.press(:choose_inset(Inset { ..signer, size: :half })) fails :no_room_for_inset
  expect mixer.press(:choose_inset(signer)) fails :inset_has_no_pixels
  expect mixer.panel.inset is none
}

test "a cued inset is on the preview, and changes nothing on air" {
  var mixer = ready_studio()
  mixer.press(:choose_inset(signer))
  expect scan(edit mixer) == Pictures { program: flat(red), preview: flat(0) }

  mixer.press(:inset(:cued))
  expect scan(edit mixer)
    == Pictures { program: flat(red), preview: framed(blue, 0, (95, 149), (7, 48)) }
  expect lamps(mixer) == [true, false, false]
}

test "an inset shows nothing until one is chosen" {
  var mixer = ready_studio()
  mixer.press(:inset(each(InsetMode.all)))
  expect scan(edit mixer) == Pictures { program: flat(red), preview: flat(0) }
}

test "a black inset keeps nothing of the camera that was there before" {
  var mixer = ready_studio()
  for button in [Button.preview(:camera(2)), :choose_inset(signer), :inset(:cued)] {
    mixer.press(button)
  }

  _ = scan(edit mixer)
  mixer.press(:choose_inset(Inset { ..signer, source: :black }))
  expect scan(edit mixer).preview == framed(0, green, (95, 149), (7, 48))
}
