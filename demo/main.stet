// Rehearses a short service with three cameras, and records what the operator would see and hear.
// The preview is on the left, the program is on the right, and the cameras' lamps are below them.
import io
import studio { Button, Inset, Pixel, Setup, Shape, Studio, pixel_at, rgb, set_pixel }
import studio/simulation { CameraClock, Shot, Simulation }
import ./church
import ./recording

const frame_rate = 25
const sample_rate = 48_000
const frames = 12 * frame_rate
const shape = Shape { width: 160, height: 120 }
const lamp_height = 16

// A camera sees the church from `left` and `top`, with `zoom` pixels to a unit.
data Camera { name: Text, left: F64, top: F64, zoom: F64, clock: CameraClock }

// Real clocks are a hundred times closer than these, and would take minutes to slip by a frame.
const cameras: List<Camera> = [
  Camera { name: "wide", left: 0.0, top: 0.0, zoom: 1.0, clock: CameraClock { switch_on: 30 } },
  Camera {
    name: "pulpit",
    left: 7.0,
    top: 51.0,
    zoom: 3.0,
    clock: CameraClock { drift_ppm: 8000 },
  },
  Camera {
    name: "bell",
    left: 100.0,
    top: 18.0,
    zoom: 3.0,
    clock: CameraClock { drift_ppm: -6000 },
  },
]

type Cue = press(Button) | load_caption(Text)

// Each cue has the number of the picture that it acts on.
const running_order: List<(Int, Cue)> = [
  (0, :press(:preview(:camera(0)))),
  (0, :load_caption("Sunday Morning Worship")),
  (5, :press(:auto(:dissolve, 20))),
  (25, :press(:caption(:on_air))),
  (30, :press(:preview(:camera(2)))),
  (55, :press(:caption(:off))),
  (60, :press(:auto(:wipe(:iris), 25))),
  (90, :press(:preview(:camera(1)))),
  (90, :load_caption("Rev. Ada Okafor\nGuest preacher")),
  (90, :press(:band(:solid))),
  (95, :press(:caption(:cued))),
  (125, :press(:auto(:wipe(:left_to_right), 25))),
  (155, :press(:caption(:on_air))),
  (180, :press(:choose_inset(Inset { source: :camera(1), corner: :top_right, size: :third }))),
  (180, :press(:inset(:cued))),
  (200, :press(:caption(:off))),
  (205, :press(:cut)),
  (210, :press(:preview(:camera(0)))),
  (215, :press(:inset(:on_air))),
  (230, :press(:auto(:wipe(:diamond), 25))),
  (260, :press(:preview(:black))),
  (260, :press(:choose_inset(Inset { source: :camera(1), corner: :bottom_right, size: :half }))),
  (275, :press(:inset(:off))),
  (275, :press(:auto(:dissolve, 20))),
]

fn shoot(shot: Shot, edit line: [u8]) {
  camera = cameras[shot.camera]
  time = F64(shot.began_at) / F64(shape.height * frame_rate)
  y = camera.top + F64(shot.row) / camera.zoom
  for x in 0..shape.width {
    set_pixel(edit line, x, church.color_at(camera.left + F64(x) / camera.zoom, y, time))
  }
}

fn microphone(frame: Size, samples: Size) -> List<i16> {
  List.filled_by(samples, at => {
    level = church.sound_at(F64(frame * samples + at) / F64(sample_rate))
    i16((level * 32_767.0).to_int_clamped(-32_768, 32_767))
  })
}

fn monitor_wall(mixer: Studio, simulation: Simulation) -> List<Pixel> {
  var wall = List<Pixel>()
  for row in 0..shape.height {
    for x in 0..shape.width {
      wall.push(pixel_at(simulation.preview, row * shape.width + x))
    }

    for x in 0..shape.width {
      wall.push(pixel_at(simulation.program, row * shape.width + x))
    }
  }

  cell = 2 * shape.width / cameras.size + 1
  for row in 0..lamp_height {
    for x in 0..2 * shape.width {
      is_lamp = 4 <= row < lamp_height - 4 and (x % cell - cell / 2).abs() < 16
      lamp = if mixer.is_lamp_lit(x / cell) { rgb(255, 32, 32) } else { rgb(72, 48, 48) }
      wall.push(if is_lamp { lamp } else { rgb(24, 24, 24) })
    }
  }

  wall
}

fn lit_lamps(mixer: Studio) -> Text {
  var names = List<Text>()
  for index, camera in cameras {
    if mixer.is_lamp_lit(index) { names.push(camera.name) }
  }

  if names.is_empty() { "none" } else { names.join(" and ") }
}

fn main() {
  setup = Setup { shape, cameras: cameras.size, samples_per_frame: sample_rate / frame_rate }
  var mixer = Studio.new(setup)
  var simulation = Simulation.new(setup, cameras.map(camera => camera.clock))
  var video =
    copy recording.y4m_header(2 * shape.width, shape.height + lamp_height, frame_rate).bytes
  var sound = List<i16>(), lamps = ""
  for frame in 0..frames {
    for (due, cue) in running_order {
      if due != frame { continue }
      match cue {
        :press(button) => mixer.press(button)
        :load_caption(text) => mixer.load_caption(text.lines())
      }
    }

    simulation.run_frame(edit mixer, microphone(frame, setup.samples_per_frame), shoot)
    video.append(recording.y4m_frame(monitor_wall(mixer, simulation)))
    sound.extend(simulation.sound)
    if lit_lamps(mixer) != lamps {
      lamps = lit_lamps(mixer)
      Console.print(
        "picture {frame}: lamps {lamps}, sound {mixer.sound_delay() * 1000 / sample_rate} ms late"
      )
    }
  }

  for index, camera in cameras {
    counts = mixer.counts(index)
    Console.print("{camera.name}: {counts.dropped} dropped, {counts.repeated} repeated")
  }

  io.make_folders("tmp")
  io.save("tmp/rehearsal.y4m", video, durable: false)
  io.save("tmp/rehearsal.wav", recording.wav(sound, sample_rate), durable: false)
  Console.print("Wrote tmp/rehearsal.y4m and tmp/rehearsal.wav")
}
