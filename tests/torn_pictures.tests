// Cameras that meet a frame which was left unfinished, as the package's users see them.
import ../simulation { CameraClock, Shot, Simulation }
import ../studio { Pixel, Studio, set_pixel }
import ./rig { blue, empty_studio, only_color, red }

// After 50 pictures, this camera is halfway down its frame 50.
fn fast_camera() -> Simulation {
  Simulation.new(empty_studio(cameras: 1).setup, [CameraClock { drift_ppm: 10_000 }])
}

// Returns the color of each picture, or none for one that isn't all one color.
fn film(
  edit simulation: Simulation,
  edit mixer: Studio,
  pictures: Size,
  color: fn(Shot) -> Pixel,
) -> List<Pixel?> {
  List.filled_by(pictures, _ => {
    simulation.run_frame(edit mixer, [i16(0); 1920], (shot, edit line) => {
      for x in 0..160 { set_pixel(edit line, x, color(shot)) }
    })

    only_color(simulation.program.load_le16s(pixel => pixel))
  })
}

fn frame_count(shot: Shot) -> Pixel { u16(shot.frame) }

test "a simulation doesn't finish the frame that another one left in a studio" {
  var a = empty_studio(cameras: 1), b = empty_studio(cameras: 1)
  var first = fast_camera(), second = fast_camera()
  _ = film(edit first, edit a, 50, _ => red)
  _ = film(edit second, edit b, 50, _ => blue)
  expect film(edit second, edit a, 4, _ => blue) == [red, red, blue, blue]
  expect a.counts(0).dropped == 1
}

test "a simulation that serves three studios doesn't finish its own earlier frame" {
  var studios = List.filled(3, empty_studio(cameras: 1)), simulation = fast_camera()
  for edit mixer in studios { _ = film(edit simulation, edit mixer, 50, frame_count) }
  expect film(edit simulation, edit studios[0], 4, frame_count) == [49, 49, 152, 153]
  expect studios[0].counts(0).dropped == 1
}

test "nor does one whose studio is put back to a saved copy" {
  var mixer = empty_studio(cameras: 1), simulation = fast_camera()
  when_new = copy mixer
  _ = film(edit simulation, edit mixer, 50, frame_count)
  after_fifty = copy mixer
  _ = film(edit simulation, edit mixer, 50, frame_count)
  mixer = when_new
  _ = film(edit simulation, edit mixer, 50, frame_count)
  mixer = after_fifty
  expect film(edit simulation, edit mixer, 4, frame_count) == [49, 49, 152, 153]
  expect mixer.counts(0).dropped == 1
}

test "a simulation that's saved and put back with its studio drops nothing" {
  var mixer = empty_studio(cameras: 1), simulation = fast_camera()
  _ = film(edit simulation, edit mixer, 50, frame_count)
  saved = (copy mixer, copy simulation)
  _ = film(edit simulation, edit mixer, 50, frame_count)
  mixer = empty_studio(cameras: 1)
  _ = film(edit simulation, edit mixer, 50, frame_count)
  (mixer, simulation) = saved
  expect film(edit simulation, edit mixer, 4, frame_count) == [49, 50, 51, 52]
  expect mixer.counts(0).dropped == 0
}
