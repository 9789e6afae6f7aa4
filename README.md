# studio
A toy television studio, as a Stet package. It takes lines from cameras that run on their own clocks, microphone samples and button presses. It gives back the program, a preview, sound that's delayed to match, and each camera's on-air lamp.

Add it with `stet add PATH church/studio`. This program wipes from a red camera to a blue one:

```stet
import church/studio { Setup, Shape, Studio, rgb, set_pixel }
import church/studio/simulation { CameraClock, Simulation }

fn main() {
  // 48 kHz sound at 25 pictures a second. One camera is 1% fast, and the other 1% slow.
  setup = Setup { shape: Shape { width: 160, height: 120 }, cameras: 2, samples_per_frame: 1920 }
  clocks = [CameraClock { drift_ppm: 10_000 }, CameraClock { drift_ppm: -10_000 }]
  colors = [rgb(200, 0, 0), rgb(0, 0, 200)]
  var mixer = Studio.new(setup), simulation = Simulation.new(setup, clocks)

  mixer.press(:program(:camera(0)))
  mixer.press(:preview(:camera(1)))
  mixer.load_caption(["Welcome", "Hymn 100"])
  mixer.press(:caption(:on_air))

  microphone = List.filled(1920, i16(0))
  for picture in 0..250 {
    if picture == 90 { mixer.press(:auto(:wipe(:iris), 25)) }
    simulation.run_frame(edit mixer, microphone, (shot, edit line) => {
      for x in 0..160 { set_pixel(edit line, x, colors[shot.camera]) }
    })

    // simulation.program, simulation.preview and simulation.sound are now ready.
    if picture % 100 == 0 { Console.print("lamps: {mixer.is_lamp_lit(0)} {mixer.is_lamp_lit(1)}") }
  }

  Console.print("{mixer.counts(0).dropped} dropped, {mixer.counts(1).repeated} repeated")
}
```

For something to watch, run `stet build demo/main.stet -o tmp/demo && tmp/demo`. It rehearses twelve seconds of a service with three cameras, with a solid band behind the preacher's name and the preacher in the inset near the end, and writes tmp/rehearsal.y4m (40 MB) and tmp/rehearsal.wav.

## A solid band
A caption's band starts out see-through, so over a white robe or a bright window the letters are hard to read. For words that people sing from, make it plain navy:

```stet
mixer.press(:band(:solid))        // From the next picture, nothing shows through the band.
mixer.press(:band(:see_through))  // It's as it was in a new studio.
```

- `mixer.panel.band` says which is set. That stays until you change it, whatever text you load, and even while the caption is off.
- The program and the preview share the setting, so changing it while the caption is on air changes it on air. To check it first, cue the caption.
- A solid band hides what's behind it, and three lines of text can cover a small inset in a bottom corner. If it hides all of a camera, that camera's lamp is dark, and the sound doesn't follow it.

## The inset
The inset keeps a whole source in a corner, shrunk and with a white border, whichever camera is on air. To practice with a signer on camera 1, add `Inset` to the first import above, and press these buttons between pictures:

```stet
mixer.press(:choose_inset(Inset { source: :camera(1), corner: :bottom_right, size: :third }))
mixer.press(:inset(:cued))    // It's on the preview only, so you can check it.
mixer.press(:inset(:on_air))  // It's on the program too, and camera 1's lamp lights.
mixer.press(:inset(:off))     // It's gone, but your choice is kept for next time.
```

- The corner is `:top_left`, `:top_right`, `:bottom_left` or `:bottom_right`, and the size is `:half`, `:third` or `:quarter`. `mixer.panel.inset` and `mixer.panel.inset_mode` say what's set.
- Nothing shows until you've both chosen an inset and cued it or put it on air. Choosing again while it's on air changes it on air, from the next picture.
- It stays up through cuts and transitions, even a fade to black, so take it off yourself. A caption goes over it, so use a top corner if the signer's hands would be behind the words.
- The sound keeps step with the main picture, and only follows the inset when no camera can be seen there.
- A choice is refused with `:no_such_camera`, or in a tiny studio with `:inset_has_no_pixels` or `:no_room_for_inset`.

NOTES.md has its exact place and colors.

## The calls
A `Simulation` calls your `shoot` function for each line that a camera owes, with a black line to draw on. It's optional. With clocks of your own, call `receive_line` and `scan_line` in whatever order the lines fall due.

| `Studio` call | What it does |
|-|-|
| `receive_line(camera, frame, row, line)` | Takes a camera's line. A frame's lines come from the top down, and share a number that's higher than the last frame's. A line with a lower number is refused. So if a camera's own count wraps around or starts again, add enough to it that it carries on from `next_frame_number`. |
| `next_frame_number(camera)` | Returns a number for its next frame, which is one more than the last. |
| `scan_line(microphone, edit program, edit preview, edit sound)` | Makes the next line of each output, with `samples_in_line()` samples of mono sound. |
| `press(button)` | `:program(source)`, `:preview(source)`, `:cut`, `:auto(effect, frames)`, `:caption(mode)`, `:band(band)`, `:choose_inset(inset)` or `:inset(mode)`. `panel` has the result. |
| `load_caption(lines)` | Sets the caption's text, in printable ASCII. At 160 by 120, a line holds 26 characters. |
| `is_lamp_lit(camera)` | Says whether the camera is in the picture that the last scanned line belongs to. |
| `counts(camera)` | Returns how many of its frames were begun, shown, dropped and repeated. |
| `sound_delay()` | Returns how many samples late the sound is. |

- A source is `:camera(n)` or `:black`. An effect is `:dissolve`, or a `:wipe` that's `:left_to_right`, `:top_to_bottom`, `:box`, `:diamond` or `:iris`. A caption or an inset is `:off`, `:cued` (on the preview) or `:on_air` (on both). A band is `:see_through` or `:solid`.
- A pixel is RGB565, in two bytes with the low one first. Use `rgb`, `to_rgb`, `pixel_at` and `set_pixel`.
- By default the sound takes the delay of the camera on air, so it can skip at a cut. For music, set `lip_sync: :steady` in the Setup. That never skips, but can be half a frame out, or a frame and a half if you send each frame's lines all at once.

An hour of captioned transitions among four 160 by 120 cameras takes about 2 seconds on one core (bench/main.stet), or up to 4 with an inset.

## What's proved
The claims on a call are about one that returns.

**Pictures**
- Every pixel that `scan_line` gives out is made from the frames on show: first from the same pixel of each, by the transition's weight there, then the inset, and then the caption. A source with no frame is black. The weights are those of each wipe's shape, or of the dissolve, and a blend gives each channel the rounded, weighted mean of its own two levels.
- The inset and its border are where NOTES.md says, and are never cut off. Each of its pixels is the rounded mean of its block in the frame on show, which is the frame that the main picture uses. A flat color stays as it is.
- The inset changes no pixel outside its border. While it's off or cued, it changes no pixel of the program, no lamp, and not which camera the sound follows.
- Every pixel of a solid band is navy or a letter's white, on each output that shows the caption. The band's setting changes no pixel outside the band's rows. Which rows those are for a given text is only tested.
- A frame on show is, byte for byte, a full set of lines that its camera sent one after another, from the top down, with one frame number. Each new frame on show has a higher number than the last. The studio has only those numbers to go by, so never use one twice: if all that came between them is lost, two frames that share a number can be joined.
- The top line takes up each camera's newest whole frame, the buttons that have been pressed and the latest caption. Nothing changes the picture after that.
- `Simulation.run_frame` leaves those same pixels in its `program` and `preview`, and always finishes the picture. That's proved for the `shoot` functions in this package, and not for yours.

**Lamps**
- A lamp is lit exactly when its camera has a frame, and has some weight in a pixel of the program that no letter or solid band covers. That's either a pixel of the inset's picture, or one of the main picture that the inset and its border leave clear.
- If a lamp is dark, the program doesn't depend on what that camera sent. If it's lit, the camera's going from black to white would change a pixel, with the other sources black. Between closer colors, a small weight may round away.

**Counts**
- Every frame of which a line is accepted is counted once, as shown or dropped, unless it's still arriving or waiting. A frame is only dropped when a later one replaces it. Each picture counts once for each camera that has a frame: as shown if that's new, and otherwise as repeated. One camera's lines never change another's counts.

**Sound**
- Outside a fade, the sound is exactly the microphone's, `sound_delay()` samples late. A fade starts exactly when the delay changes, goes in even steps from the old delay to the new, and takes the first eighth of that picture.
- With `:tracking`, when the camera that the sound follows has a new frame, the delay reaches back to the first sample of the line in which that frame began to arrive, up to three frames. Otherwise it stays as it was. The sound follows the first of the outgoing source, the incoming source and the inset on air that's a camera with a frame, and can be seen in that role.
- The delay starts at a frame and a half, and with `:steady` it never changes.

**Calls**
- `receive_line` accepts every line of the right size, camera and row, unless that line has already arrived, or a frame with a higher number has begun.
- `press` accepts every button that doesn't name a missing camera, or an inset that has no pixels or doesn't fit, and changes the panel as that button says. Cuts and transitions leave the inset's settings and the band's alone. An `:auto` of n frames that's left to run swaps the buses in its nth picture.
- `load_caption` accepts exactly the text that's printable ASCII and fits. Drawing the text's letters is only tested.
- A call that's refused changes nothing.
- `receive_line`, `scan_line`, `press` and `load_caption` never allocate. Nor does `run_frame`, apart from whatever your `shoot` does.

## What's tested, or checked as it runs
- The program, the preview, the sound, the lamps and the counts are compared with a slow model, under random clocks, lost lines and buttons, including the inset's and the band's. Another test lights each camera in turn, and sees whether the program changes. The inset is also compared with a plain layout, in studios of up to 50 by 50.
- Turning a caption's text into letters and a band is only tested, against a plain layout at three sizes of letter and with both bands.
- Which lines a `Simulation` shoots and when, how it numbers its frames, that `shoot` starts from black, and the sound that it passes on are only tested, mostly against a studio that's run by hand. Cameras and a microphone that record the time show that its sound is in step with its picture, and that `:steady` is about half a frame out at most.
- The helpers `rgb`, `to_rgb`, `pixel_at` and `set_pixel`, the getters `counts` and `next_frame_number`, and which reason a refusal gives are only tested.
- It panics if the caller passes `scan_line` or `run_frame` a buffer of the wrong size, gives a `Simulation` a studio or clocks that don't match its setup, calls `run_frame` partway down a picture, asks about a camera or a pixel that doesn't exist, or needs a frame number after the largest Int.
