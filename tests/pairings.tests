// Pairs simulations with studios at random, saves them and puts them back, and checks each picture
// against the frames that were really shot.
import random
import ../simulation { CameraClock, Shot, Simulation }
import ../studio { Pixel, Setup, Shape, Studio, set_pixel }

const shape = Shape { width: 2, height: 4 }
const setup = Setup { shape, cameras: 2, samples_per_frame: 0 }

// A simulation, with the lines that each of its cameras has shot of its latest frame.
data Crew { simulation: Simulation, lines: List<List<u8>> = [[], []] }

// All that has been shot, which is never put back.
data Archive { last_mark: Pixel = 0, frames: Set<(Size, List<u8>)> = Set() }

// A frame's last pixel is always its own. Most of the others are black, so the tops of two frames
// are often the same, or differ in just one pixel.
fn Archive.draw(edit self, edit rng: random.Rng, shot: Shot, edit line: [u8]) {
  for x in 0..shape.width {
    if rng.below(6) == 0 or (shot.row == shape.height - 1 and x == shape.width - 1) {
      @last_mark += 1
      set_pixel(edit line, x, @last_mark)
    }
  }
}

// Makes one picture, and returns what it shows of each camera.
fn Crew.film(
  edit self,
  edit mixer: Studio,
  edit archive: Archive,
  edit rng: random.Rng,
) -> List<List<u8>> {
  @simulation.run_frame(edit mixer, [], (shot, edit line) => {
    archive.draw(edit rng, shot, edit line)
    edit lines = @lines[shot.camera]
    if shot.row == 0 { lines.clear() }
    lines.extend(line)
    if shot.row == shape.height - 1 { archive.frames.add((shot.camera, lines)) }
  })

  [@simulation.program, @simulation.preview]
}

// The slowest of these clocks takes four pictures over a frame, and the fastest shoots two in one.
fn any_crew(edit rng: random.Rng) -> Crew {
  clocks = List.filled_by(2, _ => CameraClock {
    drift_ppm: 250_000 * (rng.below(8) - 3),
    switch_on: rng.below(shape.height),
  })

  Crew { simulation: Simulation.new(setup, clocks) }
}

test "however simulations and studios are paired, each picture is a frame that was shot" (
  seed: u32,
) {
  var rng = random.new(Int(seed)), archive = Archive {}, blank = Studio.new(setup)
  blank.press(:program(:camera(0)))
  blank.press(:preview(:camera(1)))

  // Copying one of these over another is how it's saved or put back.
  var studios = List.filled(3, blank), crews = List.filled_by(3, _ => any_crew(edit rng))
  for _ in 0..300 {
    (first, second) = (rng.below(3), rng.below(3))
    match rng.below(12) {
      0 | 1 => studios[first] = studios[second]
      2 | 3 => crews[first] = crews[second]
      4 => studios[first] = blank
      5 => crews[first] = any_crew(edit rng)
      else => for camera, picture in crews[first].film(
        edit studios[second],
        edit archive,
        edit rng,
      ) {
        if studios[second].counts(camera).shown > 0 { expect archive.frames.has((camera, picture)) }
      }
    }
  }

  // Each camera carries on. Even the slowest is back on air after two frames' time.
  var later = Archive { last_mark: archive.last_mark }
  for _ in 0..9 { _ = crews[0].film(edit studios[0], edit later, edit rng) }
  for camera, picture in crews[0].film(edit studios[0], edit later, edit rng) {
    expect later.frames.has((camera, picture))
  }
}
