// Simulated cameras: their clocks, the lines that they shoot, and the studios that they meet.
import random
import ./studio { Button, Counts, LipSync, Pixel, Shape, pixel_at, set_pixel }
import ./tests/rig { blue, empty_studio, green, only_color, red }

const height = 10
const samples_per_line = 4
const samples_per_frame = height * samples_per_line

// The studio is one pixel wide, and camera 0 is on the program.
fn simulated_studio(clocks: [CameraClock], lip_sync: LipSync = :tracking) -> (Studio, Simulation) {
  setup = Setup {
    shape: Shape { width: 1, height },
    cameras: clocks.size,
    samples_per_frame,
    lip_sync,
  }

  var mixer = Studio.new(setup)
  mixer.press(:program(:camera(0)))
  (mixer, Simulation.new(setup, clocks))
}

// The cameras and the microphone all record the time, in samples counted from 1.
fn Simulation.film_a_clock(edit self, edit mixer: Studio) {
  start = @now * samples_per_line + 1
  microphone = List.filled_by(samples_per_frame, at => i16(start + at))
  @run_frame(edit mixer, microphone, (shot, edit line) => {
    set_pixel(edit line, 0, u16(shot.began_at * samples_per_line + 1))
  })
}

test "a fast camera drops frames, a slow one repeats them, and a true one does neither" {
  var (mixer, simulation) = simulated_studio([
    CameraClock { drift_ppm: 10_000, switch_on: 5 },
    CameraClock { drift_ppm: -10_000, switch_on: 5 },
    CameraClock { switch_on: 5 },
    CameraClock { drift_ppm: -million },
  ])

  for _ in 0..500 { simulation.film_a_clock(edit mixer) }
  expect mixer.counts(0) == Counts { begun: 505, shown: 498, dropped: 5 }
  expect mixer.counts(1) == Counts { begun: 495, shown: 493, repeated: 5 }
  expect mixer.counts(2) == Counts { begun: 500, shown: 498 }
  expect mixer.counts(3) == Counts {}
}

type SmallDrift = Int where -100_000 <= it <= 100_000
type Lag = Int where 0 <= it < height

test "each new picture goes out with the sound that was recorded as it was shot" (
  drifts: [SmallDrift; 2],
  lags: [Lag; 2],
) {
  var (mixer, simulation) = simulated_studio(List.filled_by(2, i => CameraClock {
    drift_ppm: drifts[i],
    switch_on: lags[i],
  }))

  mixer.press(:preview(:camera(1)))
  var on_air = 0, checked = 0
  for frame in 0..40 {
    if frame % 7 == 6 {
      mixer.press(:cut)
      on_air = 1 - on_air
    }

    shown = mixer.counts(on_air).shown
    simulation.film_a_clock(edit mixer)
    shot_at = Int(pixel_at(simulation.program, 0))
    expect List
      .filled_by(height, row => Int(pixel_at(simulation.program, row)))
      .all(time => time == shot_at)
    if mixer.counts(on_air).shown == shown { continue }

    // The first eighth of a picture may be a fade.
    for at in samples_per_frame / 8..samples_per_frame {
      expect simulation.sound[at] == shot_at + at
    }

    checked += 1
  }

  expect checked >= 25
}

test "steady sound never skips, and is about half a frame at most from the picture" (
  drift: SmallDrift,
  lag: Lag,
) {
  // A frame can go out as soon as its last line arrives, which is one line short of a frame after
  // its first. A drift of up to 1% can save one more line.
  var (mixer, simulation) =
    simulated_studio([CameraClock { drift_ppm: drift / 10, switch_on: lag }], :steady)
  for frame in 0..150 {
    simulation.film_a_clock(edit mixer)
    heard_at = frame * samples_per_frame - samples_per_frame * 3 / 2 + 1
    expect simulation.sound == List.filled_by(samples_per_frame, at => i16(max(heard_at + at, 0)))
    if frame >= 3 {
      error = Int(pixel_at(simulation.program, 0)) - heard_at
      expect error.abs() <= samples_per_frame / 2 + 2 * samples_per_line
    }
  }
}

test "the youngest picture that a fast camera can give is two lines short of a frame old" {
  var (mixer, simulation) = simulated_studio([CameraClock { drift_ppm: 6037 }])
  var delays = List<Int>()
  for frame in 0..400 {
    simulation.film_a_clock(edit mixer)
    if frame >= 1 { delays.push(mixer.sound_delay() / samples_per_line) }
  }

  expect delays.min() == height - 2 and delays.max() == 2 * height - 2
}

// Gives every line of every camera its own pixels, as far as 16 bits allow.
fn test_card(shot: Shot, edit line: [u8]) {
  for x in 0..line.size / 2 {
    place = (((shot.began_at * 7 + shot.frame) * 3 + shot.camera) * height + shot.row) * 3 + x
    set_pixel(edit line, x, u16.wrap(place * 40_503))
  }
}

// How many lines a camera has shot, once this many of the studio's have begun.
fn lines_shot(clock: CameraClock, lines: Int) -> Int {
  max(lines - clock.switch_on, 0) * (1_000_000 + clock.drift_ppm) / 1_000_000
}

type WideDrift = Int where -1_000_000 <= it <= 2_000_000

test "a simulation gives the pictures and sound of a studio that's run by hand" (
  drifts: [WideDrift; 2],
  lags: [Lag; 2],
  samples: u8,
) {
  setup = Setup { shape: Shape { width: 3, height }, cameras: 2, samples_per_frame: samples }
  clocks = List.filled_by(2, i => CameraClock { drift_ppm: drifts[i], switch_on: 3 * lags[i] })
  var mixer = Studio.new(setup), simulation = Simulation.new(setup, clocks)
  var by_hand = Studio.new(setup), began_at = [0, 0], line = List.filled(6, u8(0))
  buttons = [Button.program(:camera(0)), :preview(:camera(1)), :auto(:dissolve, 5), :cut]
  for picture in 0..12 {
    if picture % 3 == 0 {
      mixer.press(buttons[picture / 3])
      by_hand.press(buttons[picture / 3])
    }

    microphone = List.filled_by(samples, at => i16(1 + picture * samples + at))
    simulation.run_frame(edit mixer, microphone, test_card)

    for row in 0..height {
      now = picture * height + row
      for camera, clock in clocks {
        for count in lines_shot(clock, now)..lines_shot(clock, now + 1) {
          if count % height == 0 { began_at[camera] = now }
          shot = Shot {
            camera,
            frame: count / height,
            row: count % height,
            began_at: began_at[camera],
          }

          test_card(shot, edit line)
          by_hand.receive_line(camera, shot.frame, shot.row, line)
        }
      }

      (first, last) = (row * samples / height, (row + 1) * samples / height)
      var program = copy line, preview = copy line, sound = List.filled(last - first, i16(0))
      by_hand.scan_line(microphone[first..last], edit program, edit preview, edit sound)
      expect simulation.program[6 * row..6 * row + 6] == program
      expect simulation.preview[6 * row..6 * row + 6] == preview
      expect simulation.sound[first..last] == sound
    }

    for camera in 0..2 { expect mixer.counts(camera) == by_hand.counts(camera) }
  }
}

test "a camera that draws nothing doesn't broadcast what another camera sees" {
  var (mixer, simulation) = simulated_studio([CameraClock {}, CameraClock {}])
  for _ in 0..3 {
    simulation.run_frame(edit mixer, [i16(0); samples_per_frame], (shot, edit line) => {
      if shot.camera == 1 { set_pixel(edit line, 0, 0xffff) }
    })
  }

  expect not mixer.is_lamp_lit(1)
  expect simulation.program == List.filled(2 * height, u8(0))
}

test "whichever pixels are drawn, each shot is what its own call of shoot drew, on black" (
  drifts: [WideDrift; 2],
  is_drawn: [Bool; 11],
) {
  setup = Setup { shape: Shape { width: 3, height }, cameras: 2, samples_per_frame: 0 }
  clocks = List.filled_by(2, i => CameraClock { drift_ppm: drifts[i] })
  var mixer = Studio.new(setup), simulation = Simulation.new(setup, clocks)
  mixer.press(:program(:camera(0)))
  mixer.press(:preview(:camera(1)))
  var on_black = copy mixer, expected = copy simulation
  for _ in 0..6 {
    simulation.run_frame(edit mixer, [], (shot, edit line) => sketch(shot, is_drawn, edit line))
    expected.run_frame(edit on_black, [], (shot, edit line) => {
      line.fill(0)
      sketch(shot, is_drawn, edit line)
    })

    expect simulation.program == expected.program and simulation.preview == expected.preview
  }
}

// Draws only some of the test card's pixels, and different ones in each shot.
fn sketch(shot: Shot, is_drawn: [Bool; 11], edit line: [u8]) {
  var card = copy line
  test_card(shot, edit card)
  for x in 0..line.size / 2 {
    if is_drawn[(5 * shot.camera + 3 * shot.frame + shot.row + x) % 11] {
      set_pixel(edit line, x, pixel_at(card, x))
    }
  }
}

// Cameras that something else has fed.

test "a simulation carries on after a slide has been sent to its camera by hand" {
  var (mixer, simulation) = simulated_studio([CameraClock { switch_on: 2 }])
  for row in 0..height { mixer.receive_line(0, 0, row, [0xff, 0xff]) }
  simulation.film_a_clock(edit mixer)
  expect simulation.program == List.filled(2 * height, u8(0xff))

  for _ in 0..2 { simulation.film_a_clock(edit mixer) }
  expect pixel_at(simulation.program, 0) == 2 * samples_per_line + 1
}

type Interruption = new_simulation(Lag) | lines_by_hand(Lag) | rest_of_frame_by_hand

test "a simulation is back on air soon after anything else has fed its camera" (
  interruptions: [Interruption?; 8],
  lag: Lag,
) {
  var (mixer, simulation) = simulated_studio([CameraClock { switch_on: lag }])
  for interruption in interruptions {
    simulation.film_a_clock(edit mixer)
    number = mixer.next_frame_number(0)
    match interruption else continue {
      :new_simulation(switch_on) => {
        simulation = Simulation.new(mixer.setup, [CameraClock { switch_on }])
      }
      :lines_by_hand(last) => for row in 0..=last { mixer.receive_line(0, number, row, [0, 0]) }
      :rest_of_frame_by_hand => {
        row = simulation.cameras[0].next.row
        if row > 0 {
          for lower in row..height { mixer.receive_line(0, number - 1, lower, [0, 0]) }
        }
      }
    }
  }

  // The picture is the last frame whose bottom line was shot by the time of the picture's top line.
  for _ in 0..3 { simulation.film_a_clock(edit mixer) }
  latest = simulation.now - height - (height - 1)
  shot_at = latest - (latest - simulation.cameras[0].clock.switch_on) % height
  for row in 0..height {
    expect pixel_at(simulation.program, row) == shot_at * samples_per_line + 1
  }
}

// Cameras that meet a frame which was left unfinished.

// After 50 pictures, this camera is halfway down its frame 50.
fn fast_camera() -> Simulation {
  Simulation.new(empty_studio(cameras: 1).setup, [CameraClock { drift_ppm: 10_000 }])
}

// Returns the color of each picture, or none for one that isn't all one color.
fn film(
  edit simulation: Simulation,
  edit mixer: Studio,
  pictures: Size,
  color: fn(Shot) -> Pixel,
) -> List<Pixel?> {
  List.filled_by(pictures, _ => {
    simulation.run_frame(edit mixer, [i16(0); 1920], (shot, edit line) => {
      for x in 0..160 { set_pixel(edit line, x, color(shot)) }
    })

    only_color(simulation.program.load_le16s(pixel => pixel))
  })
}

fn frame_count(shot: Shot) -> Pixel { u16(shot.frame) }

test "a simulation doesn't finish the frame that another one left in a studio" {
  var a = empty_studio(cameras: 1), b = empty_studio(cameras: 1)
  var first = fast_camera(), second = fast_camera()
  _ = film(edit first, edit a, 50, _ => red)
  _ = film(edit second, edit b, 50, _ => blue)
  expect film(edit second, edit a, 4, _ => blue) == [red, red, blue, blue]
  expect a.counts(0).dropped == 1
}

test "a simulation finishes the frame that another one left, if their tops are the same" {
  var a = empty_studio(cameras: 1), b = empty_studio(cameras: 1)
  var first = fast_camera(), second = fast_camera()
  _ = film(edit first, edit a, 50, shot => if shot.row < 119 { red } else { green })
  _ = film(edit second, edit b, 50, shot => if shot.row < 119 { red } else { blue })
  for bottom in [green, blue] {
    _ = film(edit second, edit a, 1, shot => if shot.row < 119 { red } else { blue })
    expect second.program.load_le16s(pixel => pixel)
      == List.filled(119 * 160, red) + List.filled(160, bottom)
  }

  expect a.counts(0) == Counts { begun: 53, shown: 51 }
}

test "a simulation that serves three studios doesn't finish its own earlier frame" {
  var studios = List.filled(3, empty_studio(cameras: 1)), simulation = fast_camera()
  for edit mixer in studios { _ = film(edit simulation, edit mixer, 50, frame_count) }
  expect film(edit simulation, edit studios[0], 4, frame_count) == [49, 49, 152, 153]
  expect studios[0].counts(0).dropped == 1
}

test "a simulation doesn't finish an earlier frame in a studio that's put back to a saved copy" {
  var mixer = empty_studio(cameras: 1), simulation = fast_camera()
  when_new = copy mixer
  _ = film(edit simulation, edit mixer, 50, frame_count)
  after_fifty = copy mixer
  _ = film(edit simulation, edit mixer, 50, frame_count)
  mixer = when_new
  _ = film(edit simulation, edit mixer, 50, frame_count)
  mixer = after_fifty
  expect film(edit simulation, edit mixer, 4, frame_count) == [49, 49, 152, 153]
  expect mixer.counts(0).dropped == 1
}

test "a simulation that's saved and put back with its studio drops nothing" {
  var mixer = empty_studio(cameras: 1), simulation = fast_camera()
  _ = film(edit simulation, edit mixer, 50, frame_count)
  saved = (copy mixer, copy simulation)
  _ = film(edit simulation, edit mixer, 50, frame_count)
  mixer = empty_studio(cameras: 1)
  _ = film(edit simulation, edit mixer, 50, frame_count)
  (mixer, simulation) = saved
  expect film(edit simulation, edit mixer, 4, frame_count) == [49, 50, 51, 52]
  expect mixer.counts(0).dropped == 0
}

// Simulations and studios that are paired at random, saved and put back. Each picture is checked
// against the frames that were really shot.

const crew_shape = Shape { width: 2, height: 4 }
const crew_setup = Setup { shape: crew_shape, cameras: 2, samples_per_frame: 0 }

// A simulation, with the lines that each of its cameras has shot of its latest frame.
data Crew { simulation: Simulation, lines: List<List<u8>> = [[], []] }

// All that has been shot, which is never put back.
data Archive { last_mark: Pixel = 0, frames: Set<(Size, List<u8>)> = Set() }

// A frame's last pixel is always its own. Most of the others are black, so the tops of two frames
// are often the same, or differ in just one pixel.
fn Archive.draw(edit self, edit rng: random.Rng, shot: Shot, edit line: [u8]) {
  for x in 0..crew_shape.width {
    if rng.below(6) == 0 or (shot.row == crew_shape.height - 1 and x == crew_shape.width - 1) {
      @last_mark += 1
      set_pixel(edit line, x, @last_mark)
    }
  }
}

// Makes one picture, and returns what it shows of each camera.
fn Crew.film(
  edit self,
  edit mixer: Studio,
  edit archive: Archive,
  edit rng: random.Rng,
) -> List<List<u8>> {
  @simulation.run_frame(edit mixer, [], (shot, edit line) => {
    archive.draw(edit rng, shot, edit line)
    edit lines = @lines[shot.camera]
    if shot.row == 0 { lines.clear() }
    lines.extend(line)
    if shot.row == crew_shape.height - 1 { archive.frames.add((shot.camera, lines)) }
  })

  [@simulation.program, @simulation.preview]
}

// The slowest of these clocks takes four pictures over a frame, and the fastest shoots two in one.
fn any_crew(edit rng: random.Rng) -> Crew {
  clocks = List.filled_by(2, _ => CameraClock {
    drift_ppm: 250_000 * (rng.below(8) - 3),
    switch_on: rng.below(crew_shape.height),
  })

  Crew { simulation: Simulation.new(crew_setup, clocks) }
}

test "however simulations and studios are paired, each picture is a frame that was shot" (
  seed: u32,
) {
  var rng = random.new(Int(seed)), archive = Archive {}, blank = Studio.new(crew_setup)
  blank.press(:program(:camera(0)))
  blank.press(:preview(:camera(1)))

  // Copying one of these over another is how it's saved or put back.
  var studios = List.filled(3, blank), crews = List.filled_by(3, _ => any_crew(edit rng))
  for _ in 0..300 {
    (first, second) = (rng.below(3), rng.below(3))
    match rng.below(12) {
      0 | 1 => studios[first] = studios[second]
      2 | 3 => crews[first] = crews[second]
      4 => studios[first] = blank
      5 => crews[first] = any_crew(edit rng)
      else => for camera, picture in crews[first].film(
        edit studios[second],
        edit archive,
        edit rng,
      ) {
        if studios[second].counts(camera).shown > 0 { expect archive.frames.has((camera, picture)) }
      }
    }
  }

  // Each camera carries on. Even the slowest is back on air after two frames' time.
  var later = Archive { last_mark: archive.last_mark }
  for _ in 0..9 { _ = crews[0].film(edit studios[0], edit later, edit rng) }
  for camera, picture in crews[0].film(edit studios[0], edit later, edit rng) {
    expect later.frames.has((camera, picture))
  }
}
