// The helpers that tests share, for running a studio by hand with cameras that each show one color.
import ../src/plain { line_of }
import ../studio { Button, Pixel, SamplesPerFrame, Setup, Shape, Side, Source, Studio }

pub const red: Pixel = 0xf800
pub const green: Pixel = 0x07e0
pub const blue: Pixel = 0x001f
pub const yellow: Pixel = 0xffe0
pub const white: Pixel = 0xffff

pub fn levels(r: Int, g: Int, b: Int) -> Pixel { u16(2048 * r + 32 * g + b) }

// Camera 0 is on the program, and no camera has sent anything.
pub fn empty_studio(
  width: Side = 160,
  height: Side = 120,
  cameras: Size = 3,
  samples: SamplesPerFrame = 1920,
) -> Studio {
  shape = Shape { width, height }
  var mixer = Studio.new(Setup { shape, cameras, samples_per_frame: samples })
  mixer.press(:program(:camera(0)))
  mixer
}

// There are three cameras, with camera 0 on the program. Each has sent a frame 0 of its color, or
// nothing if the colors run out.
pub fn ready_studio(
  width: Side = 160,
  height: Side = 120,
  colors: [Pixel] = [red, blue, green],
  preview: Source = :camera(1),
  samples: SamplesPerFrame = 1920,
) -> Studio {
  var mixer = empty_studio(width, height, samples: samples)
  for camera, color in colors { send(edit mixer, camera, 0, color) }
  mixer.press(:preview(preview))
  mixer
}

// Sends a whole frame of one color.
pub fn send(edit mixer: Studio, camera: Size, frame: Int, color: Pixel) {
  line = line_of(List.filled(mixer.setup.shape.width, color))
  for row in 0..mixer.setup.shape.height { mixer.receive_line(camera, frame, row, line) }
}

pub fn show_caption(edit mixer: Studio, lines: [Str]) {
  mixer.load_caption(lines)
  mixer.press(:caption(:on_air))
}

pub data Pictures { program: List<Pixel> = [], preview: List<Pixel> = [] }

// Makes as many lines as a picture has.
pub fn scan(edit mixer: Studio) -> Pictures { scan_rows(edit mixer, mixer.setup.shape.height) }

pub fn scan_rows(edit mixer: Studio, rows: Size) -> Pictures {
  var pictures = Pictures {}
  for _ in 0..rows {
    var program = List.filled(mixer.setup.shape.line_size(), u8(0xaa)), preview = copy program
    var sound = List.filled(mixer.samples_in_line(), i16(0))
    mixer.scan_line(copy sound, edit program, edit preview, edit sound)
    pictures.program.append(program.load_le16s(pixel => pixel))
    pictures.preview.append(preview.load_le16s(pixel => pixel))
  }

  pictures
}

pub fn lamps(mixer: Studio) -> List<Bool> {
  List.filled_by(mixer.setup.cameras, camera => mixer.is_lamp_lit(camera))
}

// A picture of one color, in a studio of the default size.
pub fn flat(color: Pixel) -> List<Pixel> { List.filled(160 * 120, color) }

// Returns a picture's color, or none if it has more than one.
pub fn only_color(picture: [Pixel]) -> Pixel? {
  if picture.all(pixel => pixel == picture[0]) { picture[0] } else { none }
}

// Runs up to the top line of the third picture, in which camera 0 has a frame that began 130 lines
// ago, and camera 1 has one that began 200 lines ago. The buttons act on that picture.
pub fn delay_after(edit mixer: Studio, buttons: [Button]) -> Size {
  for (camera, wait) in [(1, 40), (0, 70)] {
    _ = scan_rows(edit mixer, wait)
    mixer.receive_line(camera, 0, 0, line_of(List.filled(160, blue)))
  }

  _ = scan_rows(edit mixer, 130)
  for camera in 0..2 {
    for row in 1..120 {
      mixer.receive_line(camera, 0, row, line_of(List.filled(160, blue)))
    }
  }

  for button in buttons { mixer.press(button) }
  _ = scan_rows(edit mixer, 1)
  mixer.sound_delay()
}
