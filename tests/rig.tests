// Helpers for tests that run a studio by hand, with cameras that each show one color.
import ../src/plain { line_of }
import ../studio { Button, Pixel, Setup, Shape, Side, Studio }

pub const red: Pixel = 0xf800
pub const green: Pixel = 0x07e0
pub const blue: Pixel = 0x001f
pub const yellow: Pixel = 0xffe0
pub const white: Pixel = 0xffff

pub data Pictures { program: List<Pixel> = [], preview: List<Pixel> = [] }

pub fn scan(edit mixer: Studio, rows: Size = 120) -> Pictures {
  var pictures = Pictures {}
  for _ in 0..rows {
    var program = List.filled(mixer.setup.shape.line_size(), u8(0xaa)), preview = copy program
    var sound = List.filled(mixer.samples_in_line(), i16(0))
    mixer.scan_line(copy sound, edit program, edit preview, edit sound)
    pictures.program.append(program.load_le16s(pixel => pixel))
    pictures.preview.append(preview.load_le16s(pixel => pixel))
  }

  pictures
}

pub fn levels(r: Int, g: Int, b: Int) -> Pixel { u16(2048 * r + 32 * g + b) }

pub fn lamps(mixer: Studio) -> List<Bool> { List.filled_by(3, camera => mixer.is_lamp_lit(camera)) }

pub fn flat(color: Pixel) -> List<Pixel> { List.filled(160 * 120, color) }

pub fn send(edit mixer: Studio, camera: Size, frame: Int, color: Pixel) {
  line = line_of(List.filled(mixer.setup.shape.width, color))
  for row in 0..mixer.setup.shape.height { mixer.receive_line(camera, frame, row, line) }
}

// Camera 0 is on the program, and no camera has sent anything.
pub fn empty_studio(width: Side = 160, height: Side = 120) -> Studio {
  var mixer =
    Studio.new(Setup { shape: Shape { width, height }, cameras: 3, samples_per_frame: 1920 })
  mixer.press(:program(:camera(0)))
  mixer
}

// Runs up to the top line of the third picture, in which camera 0 has a frame that began 130 lines
// ago, and camera 1 has one that began 200 lines ago. The buttons act on that picture.
pub fn delay_after(edit mixer: Studio, buttons: [Button]) -> Size {
  for (camera, wait) in [(1, 40), (0, 70)] {
    _ = scan(edit mixer, wait)
    mixer.receive_line(camera, 0, 0, line_of(List.filled(160, blue)))
  }

  _ = scan(edit mixer, 130)
  for camera in 0..2 {
    for row in 1..120 {
      mixer.receive_line(camera, 0, row, line_of(List.filled(160, blue)))
    }
  }

  for button in buttons { mixer.press(button) }
  _ = scan(edit mixer, 1)
  mixer.sound_delay()
}
