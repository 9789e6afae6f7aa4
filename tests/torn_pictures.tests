// Cameras that meet a frame which was left unfinished, as the package's users see them.
import ../simulation { CameraClock, Shot, Simulation }
import ../src/plain { line_of }
import ../studio { Counts, Pixel, Studio, set_pixel }
import ./rig { blue, empty_studio, green, only_color, red, scan, send, white }

// After 50 pictures, this camera is halfway down its frame 50.
fn fast_camera() -> Simulation {
  Simulation.new(empty_studio(cameras: 1).setup, [CameraClock { drift_ppm: 10_000 }])
}

// Returns the color of each picture, or none for one that isn't all one color.
fn film(
  edit simulation: Simulation,
  edit mixer: Studio,
  pictures: Size,
  color: fn(Shot) -> Pixel,
) -> List<Pixel?> {
  List.filled_by(pictures, _ => {
    simulation.run_frame(edit mixer, [i16(0); 1920], (shot, edit line) => {
      for x in 0..160 { set_pixel(edit line, x, color(shot)) }
    })

    only_color(simulation.program.load_le16s(pixel => pixel))
  })
}

fn frame_count(shot: Shot) -> Pixel { u16(shot.frame) }

test "a simulation doesn't finish the frame that another one left in a studio" {
  var a = empty_studio(cameras: 1), b = empty_studio(cameras: 1)
  var first = fast_camera(), second = fast_camera()
  _ = film(edit first, edit a, 50, _ => red)
  _ = film(edit second, edit b, 50, _ => blue)
  expect film(edit second, edit a, 4, _ => blue) == [red, red, blue, blue]
  expect a.counts(0).dropped == 1
}

test "a simulation that serves three studios doesn't finish its own earlier frame" {
  var studios = List.filled(3, empty_studio(cameras: 1)), simulation = fast_camera()
  for edit mixer in studios { _ = film(edit simulation, edit mixer, 50, frame_count) }
  expect film(edit simulation, edit studios[0], 4, frame_count) == [49, 49, 152, 153]
  expect studios[0].counts(0).dropped == 1
}

test "nor does one whose studio is put back to a saved copy" {
  var mixer = empty_studio(cameras: 1), simulation = fast_camera()
  when_new = copy mixer
  _ = film(edit simulation, edit mixer, 50, frame_count)
  after_fifty = copy mixer
  _ = film(edit simulation, edit mixer, 50, frame_count)
  mixer = when_new
  _ = film(edit simulation, edit mixer, 50, frame_count)
  mixer = after_fifty
  expect film(edit simulation, edit mixer, 4, frame_count) == [49, 49, 152, 153]
  expect mixer.counts(0).dropped == 1
}

test "a simulation that's saved and put back with its studio drops nothing" {
  var mixer = empty_studio(cameras: 1), simulation = fast_camera()
  _ = film(edit simulation, edit mixer, 50, frame_count)
  saved = (copy mixer, copy simulation)
  _ = film(edit simulation, edit mixer, 50, frame_count)
  mixer = empty_studio(cameras: 1)
  _ = film(edit simulation, edit mixer, 50, frame_count)
  (mixer, simulation) = saved
  expect film(edit simulation, edit mixer, 4, frame_count) == [49, 50, 51, 52]
  expect mixer.counts(0).dropped == 0
}

// Sends the rows from `top` up to `bottom`, and returns how many of them were refused.
fn send_rows(edit mixer: Studio, frame: Int, top: Size, bottom: Size, color: Pixel) -> Size {
  var refused = 0
  for row in top..bottom {
    mixer.receive_line(0, frame, row, line_of([color; 160])) catch _ { refused += 1 }
  }

  refused
}

fn next_color(edit mixer: Studio) -> Pixel? { only_color(scan(edit mixer).program) }

test "a camera that restarts partway through a frame doesn't finish it" {
  var mixer = empty_studio(cameras: 1)
  for frame in 0..3 {
    send(edit mixer, 0, frame, red)
    _ = scan(edit mixer)
  }

  expect send_rows(edit mixer, 3, 0, 60, red) == 0
  for frame, (refused, color) in [(120, red), (120, red), (120, red), (60, red), (0, blue)] {
    expect send_rows(edit mixer, frame, 0, 60, blue) == min(refused, 60)
    expect send_rows(edit mixer, frame, 60, 120, blue) == max(refused - 60, 0)
    expect next_color(edit mixer) == color
  }

  expect mixer.counts(0) == Counts { begun: 5, shown: 4, dropped: 1, repeated: 4 }
}

test "a repeated line only costs a frame that's unfinished, even if its pixels are the same" {
  var mixer = empty_studio(cameras: 1)
  send(edit mixer, 0, 0, red)
  expect mixer.receive_line(0, 0, 5, line_of([red; 160])) fails :line_sent_twice
  expect next_color(edit mixer) == red

  expect send_rows(edit mixer, 1, 0, 60, green) == 0
  expect mixer.receive_line(0, 0, 119, line_of([red; 160])) fails :frame_too_old
  expect send_rows(edit mixer, 1, 60, 120, green) == 0
  expect next_color(edit mixer) == green

  expect send_rows(edit mixer, 2, 0, 60, blue) == 0
  expect mixer.receive_line(0, 2, 59, line_of([blue; 160])) fails :line_sent_twice
  expect send_rows(edit mixer, 2, 60, 120, blue) == 0
  expect next_color(edit mixer) == green
  expect mixer.counts(0) == Counts { begun: 3, shown: 2, repeated: 1 }

  send(edit mixer, 0, 3, white)
  expect next_color(edit mixer) == white
  expect mixer.counts(0) == Counts { begun: 4, shown: 3, dropped: 1, repeated: 1 }
}
