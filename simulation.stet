// Runs a studio a picture at a time, with cameras whose clocks drift against its own.

pub module

must only panic explicitly

import ./src/picture { Picture }
import ./src/pixels { color_at }
import ./studio { Setup, Studio }

const million = 1_000_000

// How fast a camera's clock runs, in parts per million. At the bottom of the range, it's stopped.
pub type Drift = Int where -million <= it <= 0x7fff_ffff

pub data CameraClock {
  drift_ppm: Drift = 0,
  switch_on: Size = 0,  // How many of the studio's lines go by before the camera starts.
}

// A line that a camera is about to send.
pub data Shot {
  camera: Size,
  frame: Size = 0,
  row: Size = 0,
  began_at: Size = 0,  // When this frame's top line was shot, in the studio's lines.
}

type Camera {
  clock: CameraClock,
  next: Shot,
  phase: Size = 0,  // How far the camera is toward its next line, in millionths.
  number: Int = 0,  // The number that the studio knows the camera's latest frame by.

  // The lines that it has shot of that frame, which are those above `next.row`.
  picture: Picture,

  // Whether the studio has another frame's top under that number, which these lines mustn't join.
  is_held_back: Bool = false,
} where phase < million and next.row < picture.shape.height

pub type Simulation {
  pub readonly setup: Setup,
  cameras: List<Camera>,
  line: List<u8>,
  now: Size = 0,

  // What the last call of `run_frame` made. A picture is its lines, from the top down.
  pub readonly program: List<u8>,
  pub readonly preview: List<u8>,
  pub readonly sound: List<i16>,
}
  claim @line.size == @setup.shape.line_size() and @sound.size == @setup.samples_per_frame
  claim @program.size == @setup.shape.height * @line.size and @preview.size == @program.size
  claim @cameras.size == @setup.cameras
  claim every index, camera in @cameras {
    camera.next.camera == index and camera.picture.shape == @setup.shape
  }

// Takes a clock for each of the setup's cameras.
pub fn Simulation.new(setup: Setup, clocks: [CameraClock]) -> Simulation {
  require clocks.size == setup.cameras

  blank = List.filled(setup.shape.height * setup.shape.line_size(), u8(0))
  Simulation {
    setup,
    cameras: List.filled_by(clocks.size, camera => Camera {
      clock: clocks[camera],
      next: Shot { camera },
      picture: Picture.new(setup.shape),
    }),
    line: List.filled(setup.shape.line_size(), u8(0)),
    program: blank,
    preview: blank,
    sound: List.filled(setup.samples_per_frame, i16(0)),
  }
}

// Makes one picture and its sound. Whenever a camera's line falls due, `shoot` is given a black
// line to draw it on.
pub fn Simulation.run_frame(
  edit self,
  edit studio: Studio,
  microphone: [i16],
  shoot: fn(Shot, edit [u8]),
) {
  require studio.setup == @setup, studio.row == 0, microphone.size == @setup.samples_per_frame

  // It always makes a whole picture, and leaves the studio ready for the next.
  claim has_pictures(@program, @preview, studio, @setup.shape.height)
  claim studio.row == 0 and studio.setup == @setup

  @resume(studio)
  for row in 0..@setup.shape.height {
    invariant studio.setup == @setup and studio.row == row % @setup.shape.height

    // The rows above this one are done, and no line that's sent from here on changes them.
    invariant has_pictures(@program, @preview, studio, row)

    // Only these cameras send to the studio during the call, so `resume` needn't look again.
    invariant every each in @cameras { each.can_send_to(studio) }

    for edit camera in @cameras {
      invariant has_pictures(@program, @preview, studio, row)

      for _ in 0..camera.tick(@now) {
        shot = camera.next_shot(@now)
        @line.fill(0)
        shoot(shot, edit @line)
        camera.send(edit studio, @line)
      }
    }

    @scan_line(edit studio, microphone)
  }
}

// This may not be the studio that the cameras last sent to, or it may have been put back to a saved
// copy. Then the same number can stand for another frame, and only the pixels tell them apart.
fn Simulation.resume(edit self, studio: Studio) {
  require studio.setup == @setup
  claim every camera in @cameras { camera.can_send_to(studio) }

  for index, edit camera in @cameras {
    camera.is_held_back =
      studio.has_other_top(index, camera.number, camera.picture, camera.next.row)
  }
}

// Has the studio scan its next line into this picture and its sound.
fn Simulation.scan_line(edit self, edit studio: Studio, microphone: [i16]) {
  require studio.setup == @setup, microphone.size == @setup.samples_per_frame
  claim @setup == old @setup and studio.setup == @setup
  claim studio.row == (old studio.row + 1) % @setup.shape.height
  claim if has_pictures(old @program, old @preview, old studio, old studio.row) {
    has_pictures(@program, @preview, studio, old studio.row + 1)
  }

  claim identical(@cameras, old @cameras)
  claim every camera in @cameras {
    if camera.can_send_to(old studio) { camera.can_send_to(studio) }
  }

  row = studio.row
  (start, end) = (row * @line.size, (row + 1) * @line.size)
  (first, last) = (@setup.samples_above(row), @setup.samples_above(row + 1))
  studio.scan_line(
    microphone[first..last],
    edit @program[start..end],
    edit @preview[start..end],
    edit @sound[first..last],
  )
  @now += 1
}

// Moves the camera's clock on by one of the studio's lines, and returns how many of its own are
// due.
fn Camera.tick(edit self, now: Size) -> Size {
  // No time is lost to rounding, so the drift is exact however long it runs.
  claim if now >= @clock.switch_on {
    result * million + @phase == old @phase + million + @clock.drift_ppm
  }

  if now < @clock.switch_on { return 0 }
  elapsed = @phase + million + @clock.drift_ppm
  @phase = elapsed % million
  elapsed / million
}

fn Camera.next_shot(edit self, now: Size) -> Shot {
  if @next.row == 0 { @next.began_at = now }
  @next
}

// Sends the camera's next line, and moves on to the one after.
//
// The studio may have had other frames for this camera, sent by hand or by another simulation. So
// each frame takes its number from the studio, and loses any line that one of those has replaced.
fn Camera.send(edit self, edit studio: Studio, line: [u8]) {
  proved require line.size == @picture.shape.line_size()
  proved require @can_send_to(studio)
  claim @can_send_to(studio) and studio.has_same_pictures(old studio)
  claim every other: Camera {
    if other.next.camera != @next.camera and other.can_send_to(old studio) {
      other.can_send_to(studio)
    }
  }

  // Any frame that it finishes is, line for line, the one that it has shot.
  claim if studio.waiting_picture(@next.camera) != (old studio).waiting_picture(@next.camera) {
    @next.row == 0
      and studio.waiting_picture(@next.camera) is some(finished)
      and finished.has_same_top(@picture, @picture.shape.height)
  }

  claim every row in 0..@picture.shape.height {
    @picture.line(row) == if row == old @next.row { line } else { (old @picture).line(row) }
  }

  Shot { camera, row, .. } = @next
  if camera >= studio.setup.cameras { panic("the studio has the same cameras") }
  if row == 0 {
    @number = studio.next_frame_number(camera)
    @is_held_back = false
  }

  @picture.set_line(row, line)
  if row + 1 < @picture.shape.height {
    @next.row = row + 1
  } else {
    @next.row = 0
    @next.frame += 1
  }

  if @is_held_back { return }
  studio.receive_line(camera, @number, row, line) catch refusal {
    match refusal {
      :line_sent_twice | :frame_too_old => {}
      :no_such_camera | :no_such_row | :wrong_line_size => panic("the studio has the same setup")
      :inset_has_no_pixels | :no_room_for_inset => panic("only a button is refused for that")
    }
  }
}

// Whether the camera's next line can't end up below a top that it didn't shoot.
spec fn Camera.can_send_to(self, studio: Studio) -> Bool {
  @next.camera < studio.setup.cameras
    and @picture.shape == studio.setup.shape
    and (@next.row == 0
      or @is_held_back
      or not studio.has_other_top(@next.camera, @number, @picture, @next.row))
}

// Whether the top `rows` lines of these pictures are the studio's program and preview.
spec fn has_pictures(program: [u8], preview: [u8], studio: Studio, rows: Int) -> Bool {
  width = studio.setup.shape.width
  every row in 0..rows {
    every x in 0..width {
      color_at(program, row * width + x) == studio.program_color(x, row)
        and color_at(preview, row * width + x) == studio.preview_color(x, row)
    }
  }
}
