// bench WIDTH HEIGHT CAMERAS PICTURES [half|third|quarter] [solid]
//
// Times a service that's nothing but captioned transitions, with 48 kHz sound at 25 pictures a
// second. It fails if the cameras' counts aren't what their clocks call for. With a size, camera 0
// is in an inset of that size throughout, and it fails if that camera's lamp ends up dark. With
// `solid`, the caption has a solid band.
import studio { Band, Effect, Inset, InsetSize, Setup, Shape, Side, Studio }
import studio/simulation { CameraClock, Simulation }

const effects: List<Effect> = [:dissolve, :wipe(:iris), :dissolve, :wipe(:left_to_right)]

fn main() -> u8 {
  var args = Env.args().map(arg => "{arg}")
  band = Band.from_name(args.last() else "")
  if band is not none { _ = args.pop() }
  inset = InsetSize.from_name(args.last() else "")
  if inset is not none { _ = args.pop() }
  numbers = args.map(arg => arg.to_int() else 0)
  if numbers is [width, height, cameras, pictures]
      and Side.of(width) is not none
      and Side.of(height) is not none
      and 1 <= cameras <= 1000
      and pictures >= 1 {
    setup = Setup { shape: Shape { width, height }, cameras, samples_per_frame: 1920 }
    return run(setup, pictures, inset, band else :see_through)
  }

  Log.line("usage: bench WIDTH HEIGHT CAMERAS PICTURES [half|third|quarter] [solid]")
  2
}

fn run(setup: Setup, pictures: Size, inset: InsetSize?, band: Band) -> u8 {
  // The cameras are 100 parts in a million fast, 200 slow, 300 fast, and so on.
  clocks = List.filled_by(setup.cameras, camera => {
    CameraClock { drift_ppm: 100 * (camera + 1) * if camera % 2 == 0 { 1 } else { -1 } }
  })

  var mixer = Studio.new(setup), simulation = Simulation.new(setup, clocks)
  if setup.shape.width >= 160 and setup.shape.height >= 120 {
    mixer.load_caption(["Hymn 100", "Verse 1"])
  }

  if inset is some(size) {
    mixer.press(:choose_inset(Inset { source: :camera(0), corner: :bottom_right, size }))
    mixer.press(:inset(:on_air))
  }

  mixer.press(:band(band))
  mixer.press(:caption(:on_air))
  microphone = List.filled_by(setup.samples_per_frame, at => i16(at))

  start = Clock.monotonic()
  for picture in 0..pictures {
    if picture % 25 == 0 {
      mixer.press(:preview(:camera(picture / 25 % setup.cameras)))
      mixer.press(:auto(effects[picture / 25 % effects.size], 25))
    }

    simulation.run_frame(
      edit mixer,
      microphone,
      (shot, edit line) => line.fill(u8.wrap(shot.frame)),
    )
  }

  elapsed = Clock.monotonic() - start
  Console.print("{pictures} pictures in {elapsed}, which is {elapsed.micros() / pictures} us each")

  if inset is not none and mixer.counts(0).shown > 0 and not mixer.is_lamp_lit(0) {
    Log.line("camera 0 is in the inset, but its lamp is dark")
    return 1
  }

  for camera, clock in clocks {
    counts = mixer.counts(camera)
    gained = pictures * clock.drift_ppm / 1_000_000
    if (counts.dropped - max(gained, 0)).abs() > 1
        or (counts.repeated - max(-gained, 0)).abs() > 1 {
      Log.line(
        "camera {camera} gained {gained} frames, but dropped {counts.dropped} and repeated {counts.repeated}"
      )
      return 1
    }
  }

  0
}
