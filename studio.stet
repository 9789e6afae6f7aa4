// A toy television studio: a picture mixer for cameras that run on their own clocks.
//
// Give it each camera's lines as they're shot, with `receive_line`, and call `scan_line` once for
// each line of the output. All of its buffers are made by `Studio.new`.

pub module

must only panic explicitly

import ./src/caption { Caption }
import ./src/frame_store { FrameStore }
import ./src/panel
import ./src/picture
import ./src/pixels
import ./src/scene { Scene }
import ./src/transition

pub type Button = panel.Button
pub type CaptionError = caption.CaptionError
pub type CaptionMode = panel.CaptionMode
pub type CaptionRoom = caption.CaptionRoom
pub type Counts = frame_store.Counts
pub type Effect = transition.Effect
pub type Frames = transition.Frames
pub type Panel = panel.Panel
pub type Pixel = pixels.Pixel
pub type Shape = picture.Shape
pub type Side = picture.Side
pub type Source = panel.Source
pub type Transition = transition.Transition
pub type Wipe = transition.Wipe

// Returns the pixel for a color whose channels go from 0 to 255.
pub fn rgb(red: u8, green: u8, blue: u8) -> Pixel { pixels.rgb(red, green, blue) }

// Returns a pixel's red, green and blue, from 0 to 255.
pub fn to_rgb(pixel: Pixel) -> [u8; 3] { pixels.to_rgb(pixel) }

pub data Setup {
  shape: Shape,  // The size of every picture, in and out.
  cameras: Size,
}

// A call that's refused changes nothing.
pub type Refusal = no_such_camera | no_such_row | wrong_line_size | line_sent_twice

Refusal is Shown {
  fn text(self) -> Text {
    match self {
      :no_such_camera => "the studio has no camera with that number"
      :no_such_row => "the row is below the bottom of the picture"
      :wrong_line_size => "a line needs two bytes for each pixel of the picture's width"
      :line_sent_twice => "that line has already arrived, and a new frame needs a new number"
    }
  }
}

pub type Studio {
  pub readonly setup: Setup,
  stores: List<FrameStore>,
  black_line: List<u8>,

  // What the operator has asked for, which the next picture takes up.
  pub readonly panel: Panel = Panel {},
  next_caption: Caption,
  has_new_caption: Bool = false,

  scene: Scene,

  // The row that `scan_line` makes next.
  pub readonly row: Size = 0,
}
  claim @row < @setup.shape.height and @stores.size == @setup.cameras
  claim @black_line.size == @setup.shape.line_size()
  claim every store in @stores { store.shape == @setup.shape }
  claim @panel.fits(@setup.cameras) and @scene.panel().fits(@setup.cameras)
  claim @scene.shape() == @setup.shape and @next_caption.letters.shape == @setup.shape

// Returns a studio with black on the program and the preview.
pub fn Studio.new(setup: Setup) -> Studio {
  claim result.setup == setup

  Studio {
    setup,
    stores: List.filled(setup.cameras, FrameStore.new(setup.shape)),
    black_line: List.filled(setup.shape.line_size(), u8(0)),
    next_caption: Caption.new(setup.shape),
    scene: Scene.new(setup.shape),
  }
}

// Takes one line from a camera. A frame's lines come from the top down, and share a number that
// differs from the last frame's. If any of them is missing, the frame is dropped.
pub fn Studio.receive_line(edit self, camera: Size, frame: Int, row: Size, line: [u8])
    fails Refusal {
  claim never allocates
  claim if fails { identical(self, old self) }

  // A camera changes nothing but its own frame store.
  claim identical(self, Studio { ..old self, stores: @stores })
  claim every other, store in @stores { other == camera or identical(store, (old @stores)[other]) }

  if camera >= @setup.cameras { fail Refusal.no_such_camera }
  if row >= @setup.shape.height { fail Refusal.no_such_row }
  if line.size != @setup.shape.line_size() { fail Refusal.wrong_line_size }
  if @stores[camera].has_received(frame, row) { fail Refusal.line_sent_twice }
  @stores[camera].receive(frame, row, line, 0)
}

// Presses a button, which acts on the next picture to begin.
pub fn Studio.press(edit self, button: Button) fails Refusal {
  claim never allocates
  claim if fails { identical(self, old self) }
  claim identical(self, Studio { ..old self, panel: @panel })

  if button is :program(:camera(camera)) | :preview(:camera(camera)) and camera >= @setup.cameras {
    fail Refusal.no_such_camera
  }

  @panel.press(button)
}

// Sets the caption's text, from the next picture on. The `:caption` button says where it's shown.
pub fn Studio.load_caption(edit self, lines: [Str]) fails CaptionError {
  claim never allocates
  claim if fails { identical(self, old self) }
  claim identical(self, Studio {
    ..old self,
    next_caption: @next_caption,
    has_new_caption: @has_new_caption,
  })

  @next_caption.load(lines)
  @has_new_caption = true
}

// Makes the next line of the program and of the preview.
pub fn Studio.scan_line(edit self, edit program: [u8], edit preview: [u8]) {
  require program.size == @setup.shape.line_size(), preview.size == program.size
  claim never allocates
  claim @setup == old @setup and @row == (old @row + 1) % @setup.shape.height

  // Below the top line, the cameras' frames and the panel's settings stay as they are.
  claim if old @row > 0 { identical(self, Studio { ..old self, row: @row }) }

  if @row == 0 { @begin_picture() }
  outgoing = @source_line(@scene.panel().program)
  incoming = @source_line(@scene.panel().preview)
  @scene.render(@row, outgoing, incoming, edit program, edit preview)
  @row = if @row + 1 < @setup.shape.height { @row + 1 } else { 0 }
}

// Whether this camera is in the program picture that the last scanned line belongs to.
pub fn Studio.is_lamp_lit(self, camera: Size) -> Bool {
  require camera < @setup.cameras
  claim result == (@scene.has_pixel_from(:camera(camera)) and @stores[camera].has_picture)

  @scene.shows(:camera(camera)) and @stores[camera].has_picture
}

// Returns how many of this camera's frames have been shown, dropped and repeated.
pub fn Studio.counts(self, camera: Size) -> Counts {
  require camera < @setup.cameras

  @stores[camera].counts
}

fn Studio.begin_picture(edit self) {
  for edit store in @stores { store.advance() }
  @panel.advance()
  @scene.begin(@panel, edit @next_caption, @has_new_caption)
  @has_new_caption = false
}

fn Studio.source_line(self, source: Source) -> [u8] {
  proved require source.fits(@setup.cameras)
  claim result.size == @setup.shape.line_size()

  match source {
    :black => @black_line
    :camera(camera) => @stores[camera].line(@row)
  }
}
