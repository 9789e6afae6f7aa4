// Runs a studio a picture at a time, with cameras whose clocks drift against its own.

pub module

must only panic explicitly

import ./src/picture { Picture }
import ./src/pixels { color_at }
import ./studio { Setup, Studio }

const million = 1_000_000

// How fast a camera's clock runs, in parts per million. At the bottom of the range, it's stopped.
pub type Drift = Int where -million <= it <= 0x7fff_ffff

pub data CameraClock {
  drift_ppm: Drift = 0,
  switch_on: Size = 0,  // How many of the studio's lines go by before the camera starts.
}

// A line that a camera is about to send.
pub data Shot {
  camera: Size,
  frame: Size = 0,
  row: Size = 0,
  began_at: Size = 0,  // When this frame's top line was shot, in the studio's lines.
}

type Camera {
  clock: CameraClock,
  next: Shot,
  phase: Size = 0,  // How far the camera is toward its next line, in millionths.
  number: Int = 0,  // The number that the studio knows the camera's latest frame by.

  // The lines that it has shot of that frame, which are those above `next.row`.
  picture: Picture,

  // While this is set, the camera carries on shooting, but sends nothing. See `would_tear`.
  is_held_back: Bool = false,
} where phase < million and next.row < picture.shape.height

pub type Simulation {
  pub readonly setup: Setup,
  cameras: List<Camera>,
  line: List<u8>,
  now: Size = 0,

  // What the last call of `run_frame` made. A picture is its lines, from the top down.
  pub readonly program: List<u8>,
  pub readonly preview: List<u8>,
  pub readonly sound: List<i16>,
}
  claim @line.size == @setup.shape.line_size() and @sound.size == @setup.samples_per_frame
  claim @program.size == @setup.shape.height * @line.size and @preview.size == @program.size
  claim @cameras.size == @setup.cameras
  claim every index, camera in @cameras {
    camera.next.camera == index and camera.picture.shape == @setup.shape
  }

// Takes a clock for each of the setup's cameras.
pub fn Simulation.new(setup: Setup, clocks: [CameraClock]) -> Simulation {
  require clocks.size == setup.cameras

  blank = List.filled(setup.shape.height * setup.shape.line_size(), u8(0))
  Simulation {
    setup,
    cameras: List.filled_by(clocks.size, camera => Camera {
      clock: clocks[camera],
      next: Shot { camera },
      picture: Picture.new(setup.shape),
    }),
    line: List.filled(setup.shape.line_size(), u8(0)),
    program: blank,
    preview: blank,
    sound: List.filled(setup.samples_per_frame, i16(0)),
  }
}

// Makes one picture and its sound. Whenever a camera's line falls due, `shoot` is given a black
// line to draw it on.
pub fn Simulation.run_frame(
  edit self,
  edit studio: Studio,
  microphone: [i16],
  shoot: fn(Shot, edit [u8]),
) {
  require studio.setup == @setup, studio.row == 0, microphone.size == @setup.samples_per_frame

  // It always makes a whole picture, and leaves the studio ready for the next.
  claim has_pictures(@program, @preview, studio, @setup.shape.height)
  claim studio.row == 0 and studio.setup == @setup

  @decide_holding_back(studio)
  for row in 0..@setup.shape.height {
    invariant studio.setup == @setup and studio.row == row % @setup.shape.height

    // The rows above this one are done, and no line that's sent from here on changes them.
    invariant has_pictures(@program, @preview, studio, row)

    // Only these cameras send to the studio during the call, so that decision stays good.
    invariant every each in @cameras { each.is_safe_with(studio) }

    for edit camera in @cameras {
      invariant has_pictures(@program, @preview, studio, row)

      for _ in 0..camera.tick(@now) {
        shot = camera.next_shot(@now)
        @line.fill(0)
        shoot(shot, edit @line)
        camera.finish_line(edit studio, @line)
      }
    }

    @record_output_line(edit studio, microphone)
  }
}

// Decides afresh which cameras hold back their lines, since this may not be the studio that they
// last sent to.
fn Simulation.decide_holding_back(edit self, studio: Studio) {
  require studio.setup == @setup
  claim every camera in @cameras { camera.is_safe_with(studio) }

  for edit camera in @cameras { camera.is_held_back = camera.would_tear(studio) }
}

// Has the studio scan its next line into this picture and its sound.
fn Simulation.record_output_line(edit self, edit studio: Studio, microphone: [i16]) {
  require studio.setup == @setup, microphone.size == @setup.samples_per_frame
  claim @setup == old @setup and studio.setup == @setup
  claim studio.row == (old studio.row + 1) % @setup.shape.height
  claim if has_pictures(old @program, old @preview, old studio, old studio.row) {
    has_pictures(@program, @preview, studio, old studio.row + 1)
  }

  claim identical(@cameras, old @cameras)
  claim every camera in @cameras {
    if camera.is_safe_with(old studio) { camera.is_safe_with(studio) }
  }

  row = studio.row
  (start, end) = (row * @line.size, (row + 1) * @line.size)
  (first, last) = (@setup.samples_above(row), @setup.samples_above(row + 1))
  studio.scan_line(
    microphone[first..last],
    edit @program[start..end],
    edit @preview[start..end],
    edit @sound[first..last],
  )
  @now += 1
}

// Moves the camera's clock on by one of the studio's lines, and returns how many of its own are
// due.
fn Camera.tick(edit self, now: Size) -> Size {
  // No time is lost to rounding, so the drift is exact however long it runs.
  claim if now >= @clock.switch_on {
    result * million + @phase == old @phase + million + @clock.drift_ppm
  }

  if now < @clock.switch_on { return 0 }
  elapsed = @phase + million + @clock.drift_ppm
  @phase = elapsed % million
  elapsed / million
}

fn Camera.next_shot(edit self, now: Size) -> Shot {
  if @next.row == 0 { @next.began_at = now }
  @next
}

// Whether the camera's lines would end up below a top that it didn't shoot. That can happen in a
// studio that another simulation has used, or that's been put back to a saved copy. The same number
// can then stand for another frame, and only the pixels tell the two apart.
fn Camera.would_tear(self, studio: Studio) -> Bool {
  proved require @next.camera < studio.setup.cameras, @picture.shape == studio.setup.shape

  top = studio.unfinished_top(@next.camera, @number) else return false
  is_own = top.rows == @next.row and top.picture.has_same_top(@picture, top.rows)
  not is_own
}

// Keeps the line that has just been shot, sends it unless the camera is held back, and moves on.
fn Camera.finish_line(edit self, edit studio: Studio, line: [u8]) {
  proved require line.size == @picture.shape.line_size()
  proved require @is_safe_with(studio)
  claim @is_safe_with(studio) and studio.has_same_pictures(old studio)
  claim every other: Camera {
    if other.next.camera != @next.camera and other.is_safe_with(old studio) {
      other.is_safe_with(studio)
    }
  }

  // Any frame that it finishes is, line for line, the one that it has shot.
  claim if studio.waiting_picture(@next.camera) != (old studio).waiting_picture(@next.camera) {
    @next.row == 0
      and studio.waiting_picture(@next.camera) is some(finished)
      and finished.has_same_top(@picture, @picture.shape.height)
  }

  claim every row in 0..@picture.shape.height {
    @picture.line(row) == if row == old @next.row { line } else { (old @picture).line(row) }
  }

  // Testing this once, up here, is faster than leaving it to the calls below.
  if @next.camera >= studio.setup.cameras { panic("the studio has the same cameras") }
  if @next.row == 0 { @begin_frame(studio) }
  @picture.set_line(@next.row, line)
  if not @is_held_back { @send(edit studio, line) }
  @move_on()
}

// The studio may have had other frames for this camera, so each frame takes its number from there.
// No top can have that number yet, so there's no more need to hold back.
fn Camera.begin_frame(edit self, studio: Studio) {
  proved require @next.camera < studio.setup.cameras

  @number = studio.next_frame_number(@next.camera)
  @is_held_back = false
}

// The line is lost if someone else has already sent it, or has begun a later frame.
inline fn Camera.send(self, edit studio: Studio, line: [u8]) {
  studio.receive_line(@next.camera, @number, @next.row, line) catch refusal {
    match refusal {
      :line_sent_twice | :frame_too_old => {}
      :no_such_camera | :no_such_row | :wrong_line_size => panic("the studio has the same setup")
      :inset_has_no_pixels | :no_room_for_inset => panic("only a button is refused for that")
    }
  }
}

fn Camera.move_on(edit self) {
  if @next.row + 1 < @picture.shape.height {
    @next.row += 1
  } else {
    @next.row = 0
    @next.frame += 1
  }
}

// Whether the camera belongs in this studio, and is held back if it has a frame that would tear.
spec fn Camera.is_safe_with(self, studio: Studio) -> Bool {
  @next.camera < studio.setup.cameras
    and @picture.shape == studio.setup.shape
    and if @next.row > 0 and @would_tear(studio) { @is_held_back }
}

// Whether the top `rows` lines of these pictures are the studio's program and preview.
spec fn has_pictures(program: [u8], preview: [u8], studio: Studio, rows: Int) -> Bool {
  width = studio.setup.shape.width
  every row in 0..rows {
    every x in 0..width {
      color_at(program, row * width + x) == studio.program_color(x, row)
        and color_at(preview, row * width + x) == studio.preview_color(x, row)
    }
  }
}
