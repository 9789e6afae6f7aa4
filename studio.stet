// A toy television studio: a picture mixer for cameras that run on their own clocks.
//
// Give it each camera's lines as they're shot, with `receive_line`, and call `scan_line` once for
// each line of the output. All of its buffers are made by `Studio.new`.
//
// The terms that the claims use are defined in specs/studio.stet, and the lemmas are in
// proofs/studio.stet.

pub module

must only panic explicitly

part specs/studio, proofs/studio

import ./src/caption { Caption, has_room, is_drawable }
import ./src/delay_line { DelayLine, is_faded }
import ./src/frame_store { FrameStore, SentLine, Top }
import ./src/inset
import ./src/panel
import ./src/picture { Picture }
import ./src/pixels { color_at }
import ./src/scene { Role, Scene }
import ./src/shrink { block_color, frame_color, shrink_line }
import ./src/transition

pub type Band = caption.Band
pub type BlockSide = shrink.BlockSide
pub type Button = panel.Button
pub type CaptionError = caption.CaptionError
pub type CaptionMode = panel.OverlayMode
pub type CaptionRoom = caption.CaptionRoom
pub type Corner = inset.Corner
pub type Counts = frame_store.Counts
pub type Effect = transition.Effect
pub type Frames = transition.Frames
pub type Inset = inset.Inset
pub type InsetMode = panel.OverlayMode
pub type InsetSize = inset.InsetSize
pub type Panel = panel.Panel
pub type Pixel = pixels.Pixel
pub type Shape = picture.Shape
pub type Side = picture.Side
pub type Source = panel.Source
pub type Transition = transition.Transition
pub type Wipe = transition.Wipe

// Returns the pixel for a color whose channels go from 0 to 255.
pub fn rgb(red: u8, green: u8, blue: u8) -> Pixel { pixels.rgb(red, green, blue) }

// Returns a pixel's red, green and blue, from 0 to 255.
pub fn to_rgb(pixel: Pixel) -> [u8; 3] { pixels.to_rgb(pixel) }

// Reads a pixel of a line. For a whole picture, the position is `row * width + x`.
pub fn pixel_at(line: [u8], position: Size) -> Pixel {
  require 2 * position + 2 <= line.size

  pixels.pixel_at(line, position)
}

pub fn set_pixel(edit line: [u8], position: Size, pixel: Pixel) {
  require 2 * position + 2 <= line.size

  pixels.set_pixel(edit line, position, pixel)
}

// A frame store delays a camera by one to two frames, so this leaves room for one that runs slow.
const max_delay_frames = 3

pub type LipSync =
  | tracking  // The sound has the same delay as the camera on air, and skips when that jumps.
  | steady    // The delay is a frame and a half. That never skips, but can be half a frame out.

// The sample rate divided by the frame rate, such as 1920 for 48 kHz at 25 frames a second.
pub type SamplesPerFrame = Int where 0 <= it <= 0xffff_ffff

pub data Setup {
  shape: Shape,  // The size of every picture, in and out.
  cameras: Size,
  samples_per_frame: SamplesPerFrame,
  lip_sync: LipSync = :tracking,
}

// Returns how many of a picture's samples go with the lines above this row.
pub fn Setup.samples_above(self, row: Size) -> Size {
  require row <= @shape.height

  row * @samples_per_frame / @shape.height
}

// A call that's refused changes nothing, except that `:line_sent_twice` costs an unfinished frame.
pub type Refusal =
  | no_such_camera
  | no_such_row
  | wrong_line_size
  | line_sent_twice
  | frame_too_old
  | inset_has_no_pixels
  | no_room_for_inset

Refusal is Shown {
  fn text(self) -> Text {
    match self {
      :no_such_camera => "the studio has no camera with that number"
      :no_such_row => "the row is below the bottom of the picture"
      :wrong_line_size => "a line needs two bytes for each pixel of the picture's width"
      :line_sent_twice => "that line has already arrived, and a new frame needs a higher number"
      :frame_too_old => "a frame with a higher number has already begun"
      :inset_has_no_pixels => "an inset of that size would have no pixels in so small a picture"
      :no_room_for_inset => "the inset wouldn't fit in the picture with its border and gaps"
    }
  }
}

pub type Studio {
  pub readonly setup: Setup,
  stores: List<FrameStore>,
  black_line: List<u8>,

  // Where each line of the inset is shrunk, once for both outputs.
  inset_line: List<u8>,

  // What the operator has asked for, which the next picture takes up.
  pub readonly panel: Panel = Panel {},
  next_caption: Caption,
  has_new_caption: Bool = false,

  scene: Scene,
  sound: DelayLine,

  // The studio's clock, which is the number of lines that have been scanned.
  now: Size = 0,

  // The row that `scan_line` makes next.
  pub readonly row: Size = 0,
}
  claim @row < @setup.shape.height and @stores.size == @setup.cameras
  claim @row == @now % @setup.shape.height
  claim @black_line.size == @setup.shape.line_size() and every byte in @black_line { byte == 0 }
  claim @inset_line.size == @setup.shape.line_size()
  claim every store in @stores { store.shape == @setup.shape and store.began_by(@now) }
  claim @sound.max_delay() == max_delay_frames * @setup.samples_per_frame
  claim @panel.fits(@setup.cameras, @setup.shape)
  claim @scene.panel().fits(@setup.cameras, @setup.shape)
  claim @scene.shape() == @setup.shape and @next_caption.letters.shape == @setup.shape

  // A fade takes the first eighth of a picture, so it's always over before the next one starts.
  claim @sound.fade_size == @setup.samples_per_frame / 8
  claim @sound.fade_left <= max(@sound.fade_size - @setup.samples_above(@row), 0)

// Returns a studio with black on the program and the preview.
pub fn Studio.new(setup: Setup) -> Studio {
  claim result.setup == setup and result.row == 0 and result.panel == Panel {}
  claim every store in result.stores { store.counts == Counts {} and store.sent.size == 0 }

  // The sound starts with a frame and a half of silence.
  claim result.sound_delay() == setup.samples_per_frame * 3 / 2 and result.sound.fade_left == 0
  claim every age in 0..=result.sound.max_delay() { result.sound.past(age) == 0 }

  frame = setup.samples_per_frame
  Studio {
    setup,
    stores: List.filled(setup.cameras, FrameStore.new(setup.shape)),
    black_line: List.filled(setup.shape.line_size(), u8(0)),
    inset_line: List.filled(setup.shape.line_size(), u8(0)),
    next_caption: Caption.new(setup.shape),
    scene: Scene.new(setup.shape),
    sound: DelayLine.new(frame * 3 / 2, max_delay_frames * frame, fade_size: frame / 8),
  }
}

// Takes one line from a camera. A frame's lines come from the top down, and share a number that
// is higher than the last frame's. If any of them is missing, or comes twice before the frame is
// finished, the frame is dropped.
pub fn Studio.receive_line(edit self, camera: Size, frame: Int, row: Size, line: [u8])
    fails Refusal {
  spec setup = old @setup
  spec fits =
    camera < setup.cameras and row < setup.shape.height and line.size == setup.shape.line_size()
  spec is_duplicate = fits and (old @stores)[camera].has_received(frame, row)

  claim never allocates
  claim succeeds == (fits and not (old @stores)[camera].has_passed(frame) and not is_duplicate)
  claim if is_duplicate {
    @stores[camera].has_noted_duplicate(before: (old @stores)[camera])
  }

  claim if fails and not is_duplicate { identical(self, old self) }

  claim if succeeds {
    @stores[camera].has_taken(
      SentLine { number: frame, row, bytes: line, time: @now },
      before: (old @stores)[camera],
    )
  }

  // A camera changes nothing but its own frame store.
  claim @has_same_pictures(old self)
  claim identical(self, Studio { ..old self, stores: @stores })
  claim every other, store in @stores { other == camera or identical(store, (old @stores)[other]) }

  if camera >= @setup.cameras { fail Refusal.no_such_camera }
  if row >= @setup.shape.height { fail Refusal.no_such_row }
  if line.size != @setup.shape.line_size() { fail Refusal.wrong_line_size }
  if @stores[camera].has_passed(frame) { fail Refusal.frame_too_old }
  if @stores[camera].has_received(frame, row) {
    @stores[camera].note_duplicate()
    fail Refusal.line_sent_twice
  }

  @stores[camera].receive(frame, row, line, @now)
}

// Returns one more than the number of this camera's last frame, or 0 if it hasn't sent any.
pub fn Studio.next_frame_number(self, camera: Size) -> Int {
  require camera < @setup.cameras

  last = @stores[camera].number else return 0
  last.checked_add(1) else panic("the camera's last frame had the highest number that there is")
}

// Returns what has arrived of a camera's frame, if that frame can still be finished.
internal fn Studio.unfinished_top(self, camera: Size, frame: Int) -> Top? {
  require camera < @setup.cameras

  @stores[camera].unfinished_top(frame)
}

// Presses a button, which acts on the next picture to begin.
pub fn Studio.press(edit self, button: Button) fails Refusal {
  claim never allocates
  claim if fails { identical(self, old self) }
  claim identical(self, Studio { ..old self, panel: @panel })
  claim succeeds == button.fits(@setup.cameras, @setup.shape)
  claim if succeeds { @panel == (old @panel).pressed(button) }

  if button is :program(:camera(camera)) | :preview(:camera(camera)) and camera >= @setup.cameras {
    fail Refusal.no_such_camera
  }

  if button is :choose_inset(chosen) {
    if chosen.source is :camera(camera) and camera >= @setup.cameras { fail Refusal.no_such_camera }
    if not chosen.has_pixels(@setup.shape) { fail Refusal.inset_has_no_pixels }
    if not chosen.has_room(@setup.shape) { fail Refusal.no_room_for_inset }
  }

  @panel.press(button)
}

// Sets the caption's text, from the next picture on. The `:caption` button says where it's shown.
pub fn Studio.load_caption(edit self, lines: [Str]) fails CaptionError {
  claim never allocates
  claim if fails { identical(self, old self) }
  claim identical(self, Studio {
    ..old self,
    next_caption: @next_caption,
    has_new_caption: @has_new_caption,
  })

  claim succeeds == (is_drawable(lines) and has_room(@setup.shape, lines))
  claim if succeeds { identical(@latest_caption(), @next_caption) }

  @next_caption.load(lines)
  @has_new_caption = true
}

// Returns how many samples of sound go with the next line. A picture's lines share them out as
// evenly as they can.
pub fn Studio.samples_in_line(self) -> Size {
  claim result == @setup.sample_at(@now + 1) - @setup.sample_at(@now)

  proof pictures_have_equal_samples(@setup, @now / @setup.shape.height, @row)
  @setup.samples_above(@row + 1) - @setup.samples_above(@row)
}

// Makes the next line of the program and of the preview. It takes the sound that the microphone
// picked up during that line, and gives the sound that goes out with it.
pub fn Studio.scan_line(
  edit self,
  microphone: [i16],
  edit program: [u8],
  edit preview: [u8],
  edit sound: [i16],
) {
  require microphone.size == @samples_in_line(), sound.size == microphone.size
  require program.size == @setup.shape.line_size(), preview.size == program.size
  claim never allocates
  claim @setup == old @setup and @row == (old @row + 1) % @setup.shape.height
  claim @now == old @now + 1

  // Every pixel comes from the frames on show, as their cameras sent them.
  claim every x in 0..@setup.shape.width {
    color_at(program, x) == @program_color(x, old @row)
      and color_at(preview, x) == @preview_color(x, old @row)
  }

  // The top line puts each camera's newest whole frame on show.
  claim if old @row == 0 {
    every camera, store in @stores { store.is_advanced((old @stores)[camera]) }
  }

  // The top line takes up the buttons that have been pressed, and moves a transition on.
  claim if old @row == 0 {
    @panel == (old @panel).advanced() and @scene.panel() == @panel
  }

  // It takes up the latest caption too, which then stays until another is loaded.
  claim if old @row == 0 { identical(@scene.caption(), (old self).latest_caption()) }
  claim identical(@latest_caption(), (old self).latest_caption())

  // Below the top line, the cameras' frames and the panel's settings stay as they are.
  claim if old @row > 0 {
    identical(self, Studio {
      ..old self,
      row: @row,
      now: @now,
      sound: @sound,
      inset_line: @inset_line,
    })
  }

  claim if old @row > 0 { @has_same_pictures(old self) }
  claim if old @row > 0 or @setup.lip_sync == :steady { @sound.delay == old @sound.delay }

  // A new picture goes out with the sound that came in with its top line.
  claim if old @row == 0 and @setup.lip_sync == :tracking {
    if @followed_camera() is some(camera)
        and @counts(camera).shown > (old self).counts(camera).shown {
      @is_in_step(old @now, @stores[camera].frame_on_show()[0].time)
    } else {
      @sound.delay == old @sound.delay
    }
  }

  // Each picture counts once for each camera that has one, as either a new frame or a repeat.
  claim every camera, store in @stores {
    store.uses_counted()
      == (old @stores)[camera].uses_counted() + Int(old @row == 0 and store.has_picture)
  }

  // What goes out is what the microphone heard `sound_delay` samples ago, faded if that changes.
  claim is_played(microphone, sound, before: old @sound, after: @sound)
  claim if @row == 0 { @sound.fade_left == 0 }

  if @row == 0 { @begin_picture() }
  if @scene.panel().inset_mode != :off { @shrink_inset() }
  outgoing = @source_line(@scene.panel().program)
  incoming = @source_line(@scene.panel().preview)
  @scene.render(@row, outgoing, incoming, @inset_line, edit program, edit preview)
  @sound.play(microphone, edit sound)
  @now += 1
  @row = if @row + 1 < @setup.shape.height { @row + 1 } else { 0 }
}

// Whether this camera is in the program picture that the last scanned line belongs to.
pub fn Studio.is_lamp_lit(self, camera: Size) -> Bool {
  require camera < @setup.cameras
  claim result == (@scene.has_pixel_from(:camera(camera)) and @stores[camera].has_picture)

  @scene.shows(:camera(camera)) and @stores[camera].has_picture
}

// Returns how many samples the sound is running behind the microphone.
pub fn Studio.sound_delay(self) -> Size {
  // This is the delay that `scan_line`'s claims are about.
  claim result == @sound.delay

  @sound.delay
}

// Returns how many of this camera's frames have been shown, dropped and repeated.
pub fn Studio.counts(self, camera: Size) -> Counts {
  require camera < @setup.cameras

  @stores[camera].counts
}

fn Studio.begin_picture(edit self) {
  proved require @row == 0
  claim @setup == old @setup and @now == old @now and @row == 0 and @sound.is_retimed(old @sound)
  claim if @setup.lip_sync == :tracking
      and @followed_camera() is some(camera)
      and @stores[camera].fresh_since() is some(shot_at) {
    @is_in_step(@now, shot_at)
  } else {
    @sound.delay == old @sound.delay
  }

  claim every camera, store in @stores { store.is_advanced((old @stores)[camera]) }
  claim @panel == (old @panel).advanced() and @scene.panel() == @panel
  claim identical(@scene.caption(), (old self).latest_caption()) and not @has_new_caption

  for edit store in @stores { store.advance() }
  @panel.advance()
  @scene.begin(@panel, edit @next_caption, @has_new_caption)
  @has_new_caption = false
  if @setup.lip_sync == :tracking { @match_sound_to_picture() }
}

// A repeated picture leaves the delay alone, or a stalled camera would make the sound stutter.
fn Studio.match_sound_to_picture(edit self) {
  proved require @row == 0
  claim identical(self, Studio { ..old self, sound: @sound }) and @sound.is_retimed(old @sound)
  claim if @followed_camera() is some(camera) and @stores[camera].fresh_since() is some(shot_at) {
    @is_in_step(@now, shot_at)
  } else {
    @sound.delay == old @sound.delay
  }

  camera = @find_followed_camera() else return
  began_at = @stores[camera].fresh_since() else return
  height = @setup.shape.height
  age = min(@now - began_at, max_delay_frames * height)
  proof age_in_samples(@setup, @now, began_at)
  @sound.set_delay((age * @setup.samples_per_frame).ceil_div(height))
}

// Returns the camera that the sound follows. A lit lamp isn't enough, since an outgoing camera
// that's only seen in the inset mustn't come before one that's in the main picture.
fn Studio.find_followed_camera(self) -> Size? {
  claim if result is some(camera) { camera < @setup.cameras and @is_lamp_lit(camera) }
  claim result == @followed_camera()

  @camera_seen_as(:outgoing) else @camera_seen_as(:incoming) else @camera_seen_as(:inset)
}

fn Studio.camera_seen_as(self, role: Role) -> Size? {
  :camera(camera) = try @scene.seen_as(role) else return none
  if @stores[camera].has_picture { camera } else { none }
}

fn Studio.source_line(self, source: Source) -> [u8] {
  proved require source.fits(@setup.cameras)
  claim result.size == @setup.shape.line_size()
  claim every x in 0..@setup.shape.width { color_at(result, x) == @source_color(source, x, @row) }

  match source {
    :black => @black_line
    :camera(camera) => @stores[camera].line(@row)
  }
}

// Fills the columns of `inset_line` that the inset's picture takes in this row, if there are any.
// As a `simd` function it isn't inlined, which would slow every line down even with the inset off.
simd fn Studio.shrink_inset(edit self) {
  claim identical(self, Studio { ..old self, inset_line: @inset_line })
  claim if @scene.panel().preview_inset() is some(chosen) {
    every x in 0..@setup.shape.width {
      if chosen.has_picture_at(@setup.shape, x, @row) {
        color_at(@inset_line, x) == @inset_color(x, @row)
      }
    }
  }

  chosen = @scene.panel().preview_inset() else return
  area = inset.area_of(chosen, @setup.shape)
  if @row < area.top or @row >= area.bottom { return }
  edit out = @inset_line[2 * area.left..2 * area.right]
  match chosen.source {
    :black => out.fill(0)
    :camera(camera) => shrink_line(@stores[camera], chosen.size.block, @row - area.top, edit out)
  }
}
