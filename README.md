# studio
This is a toy television studio, for the volunteers in a church's television ministry to practice on. They can learn to switch between cameras, put up a hymn's words and keep a signer in the corner, with no equipment and no congregation watching.

It's a Stet package, so it has no screen of its own. Your program gives it the cameras' pictures, the microphone's sound and the volunteer's button presses. It gives back the picture that's broadcast, a preview, sound that's delayed to match, and a lamp for each camera that's lit while that camera is on air.

For something to watch, run `stet build demo/main.stet -o tmp/demo && tmp/demo` in this folder. It rehearses twelve seconds of a service with three cameras, and writes tmp/rehearsal.y4m (40 MB) and tmp/rehearsal.wav.

## The studio's words
- A *source* is something that can be shown. It's either a camera, as in `:camera(0)`, or `:black`.
- The *program* is the picture that's broadcast, and whatever is in it is *on air*. The *preview* is a second picture that only the volunteer sees, where the next source is lined up.
- A *cut* swaps the program and the preview at once. A *transition* swaps them gradually, by a *dissolve* that fades from one to the other, or a *wipe* that moves an edge across the picture.
- A *caption* is white text on a navy *band*, near the bottom of the picture. The *inset* is a small copy of a source, in a corner.
- A camera sends *frames*, and the studio makes *pictures*, each of them a line at a time. No two clocks run at quite the same speed, so now and then the studio *drops* a fast camera's frame, or *repeats* a slow one's.

## A first service
Run `stet add PATH church/studio` in your project, where PATH is this folder. Then save this as src/main.stet, and run it with `stet run src/main.stet`. A `Simulation` stands in for the cameras, which here see plain red and plain blue.

```stet
import church/studio { Setup, Shape, Studio, pixel_at, rgb, set_pixel, to_rgb }
import church/studio/simulation { CameraClock, Simulation }

fn main() {
  // At 25 pictures a second, 48 kHz sound has 1,920 samples for each picture.
  setup = Setup { shape: Shape { width: 160, height: 120 }, cameras: 2, samples_per_frame: 1920 }
  var mixer = Studio.new(setup)

  // Camera 0 is red, and runs 1% fast. Camera 1 is blue, and runs 1% slow.
  colors = [rgb(255, 0, 0), rgb(0, 0, 255)]
  clocks = [CameraClock { drift_ppm: 10_000 }, CameraClock { drift_ppm: -10_000 }]
  var simulation = Simulation.new(setup, clocks)
  silence = List.filled(1920, i16(0))

  mixer.press(:program(:camera(0)))
  mixer.press(:preview(:camera(1)))
  mixer.load_caption(["Welcome", "Hymn 100"])
  mixer.press(:caption(:on_air))

  for picture in 1..=250 {
    if picture == 81 { mixer.press(:auto(:dissolve, 40)) }
    if picture == 180 { mixer.press(:cut) }
    simulation.run_frame(edit mixer, silence, (shot, edit line) => {
      for x in 0..160 { set_pixel(edit line, x, colors[shot.camera]) }
    })

    // simulation.program, simulation.preview and simulation.sound are now ready.
    if picture % 50 == 0 {
      color = to_rgb(pixel_at(simulation.program, 0)).map(level => Int(level))
      lamps = [mixer.is_lamp_lit(0), mixer.is_lamp_lit(1)]
      Console.print("picture {picture}: color {color}, lamps {lamps}")
    }
  }

  for camera in 0..2 {
    counts = mixer.counts(camera)
    Console.print("camera {camera}: {counts.dropped} dropped, {counts.repeated} repeated")
  }
}
```

It prints the lines below. The program starts out red, and is halfway through the dissolve in picture 100, with both lamps lit. Then it's blue, until the cut brings red back.

```text
picture 50: color [255, 0, 0], lamps [true, false]
picture 100: color [131, 0, 131], lamps [true, true]
picture 150: color [0, 0, 255], lamps [false, true]
picture 200: color [255, 0, 0], lamps [true, false]
picture 250: color [255, 0, 0], lamps [true, false]
camera 0: 2 dropped, 0 repeated
camera 1: 0 dropped, 2 repeated
```

## Running a service
Press a button with `mixer.press`, at any time. It acts on the next whole picture. A new studio shows black on both outputs, with the caption and the inset off, and a camera is black until its first whole frame has arrived.

### Choosing what's on air
Line up a source with `:preview(source)`, and look at it. Then press `:cut`, or press `:auto(effect, frames)` for a transition that takes that many pictures. The effect is `:dissolve`, or a `:wipe` that's `:left_to_right`, `:top_to_bottom`, `:box`, `:diamond` or `:iris`, as in `:auto(:wipe(:iris), 25)`. To put a source straight on air without looking, press `:program(source)`.

The preview never shows the transition itself. While one is running, the buttons work like this:
- `:program(source)` ends the transition, and puts that source straight on air. So `:program(:black)` is the button for something that shouldn't be seen. The inset and the caption stay as they're set, so take those off too if you need to.
- `:preview(source)` waits, so you can line up the next shot early. The transition carries on to the source that it began with, and when it ends, the preview takes your latest choice. Until then that's in `mixer.panel.next_preview`.
- `:cut` finishes the transition at once, and another `:auto` does nothing.

### Captions
Load the words with `mixer.load_caption(["Hymn 100", "Verse 1"])`. Then press `:caption(:cued)` to check them on the preview, `:caption(:on_air)` to show them on the program too, and `:caption(:off)` to take them away. Loading new words while the caption is on air changes it on air.

You can paste words from a hymnal. Curly quotes, en and em dashes and no-break spaces are drawn as plain ones, and one carriage return at the end of a line is ignored.

The band starts out see-through, so over a white robe or a bright window the letters are hard to read. For words that people sing from, press `:band(:solid)` to make it plain navy, and `:band(:see_through)` to go back.
- `mixer.panel.band` says which is set. That stays until you change it, whatever text you load, and even while the caption is off.
- The program and the preview share the setting, so changing it while the caption is on air changes it on air. To check it first, cue the caption.
- A solid band hides what's behind it, and three lines of text can cover a small inset in a bottom corner. If it hides all of a camera, that camera's lamp is dark, and the sound doesn't follow it.

### The inset
The inset keeps a whole source in a corner, shrunk and with a white border, whichever camera is on air. To practice with a signer on camera 1, add `Inset` to the first import above, and press these buttons between pictures:

```stet
mixer.press(:choose_inset(Inset { source: :camera(1), corner: :bottom_right, size: :third }))
mixer.press(:inset(:cued))    // It's on the preview only, so you can check it.
mixer.press(:inset(:on_air))  // It's on the program too, and camera 1's lamp lights.
mixer.press(:inset(:off))     // It's gone, but your choice is kept for next time.
```

- The corner is `:top_left`, `:top_right`, `:bottom_left` or `:bottom_right`, and the size is `:half`, `:third` or `:quarter`. `mixer.panel.inset` and `mixer.panel.inset_mode` say what's set, and NOTES.md has the inset's exact place and colors.
- Nothing shows until you've both chosen an inset and cued it or put it on air. Choosing again while it's on air changes it on air. Its camera may be on the program or the preview too.
- It stays up through cuts and transitions, even a fade to black, so take it off yourself. A caption goes over it, so use a top corner if the signer's hands would be behind the words.

### Sound
A frame takes time to reach the program, so the studio delays the microphone to match. By default the sound is `:tracking`, and takes the delay of the camera in the main picture. It only follows the inset when no camera can be seen there. For music, set `lip_sync: :steady` in the Setup, which fixes the delay at a frame and a half.

## Supplying the cameras
A `Simulation` calls your `shoot` function for each line that a camera owes, with a black line to draw on. A pixel is RGB565, in two bytes with the low one first, and `rgb`, `to_rgb`, `pixel_at` and `set_pixel` deal with that for you.

A simulation can move from one studio to another, and either can be saved and put back. If a studio was left partway through a frame whose top isn't what the simulated camera shot, that frame is dropped, and the camera carries on with its next.

You don't have to use a simulation. With clocks of your own, call `receive_line` and `scan_line` in whatever order the lines fall due.

| `Studio` call | What it does |
|-|-|
| `receive_line(camera, frame, row, line)` | Takes a camera's line. A frame's lines come from the top down, and share a number that's higher than the last frame's. A line with a lower number is refused, and so is one that has already come. |
| `next_frame_number(camera)` | Returns a number for its next frame, which is one more than the last. |
| `scan_line(microphone, edit program, edit preview, edit sound)` | Makes the next line of each output, with `samples_in_line()` samples of mono sound. |
| `press(button)` | Presses one of the buttons above. The studio's `panel` then has the new settings. |
| `load_caption(lines)` | Sets the caption's text. |
| `is_lamp_lit(camera)` | Says whether the camera is in the picture that the last scanned line belongs to. |
| `counts(camera)` | Returns how many of its frames were begun, shown, dropped and repeated, whether or not it was on air. |
| `sound_delay()` | Returns how many samples late the sound is. |

An hour of captioned transitions among four 160 by 120 cameras takes 2 to 4 seconds on one core (bench/main.stet), or about twice that with an inset.

## Limits
**Cameras**
- A picture is at most 65,535 pixels each way, and every camera has the studio's size.
- A camera's frame numbers can never go back. So one stray high number freezes that camera, with its lamp lit, until you renumber it. The same goes for a count that wraps around or starts again. To renumber a camera, add enough to its count that it carries on from `next_frame_number`.
- If a camera restarts partway through a frame and you don't renumber it, that frame is dropped once one of its lines comes twice. A restart can't be noticed if no line comes twice. If the new frame loses just the lines that the old one had sent, its bottom goes on air under the old top.
- A line that comes out of turn is accepted, but its frame is dropped, even if the missing line comes later. A frame of which nothing arrives isn't counted as dropped.
- A camera that stops stays on its last whole frame, with its lamp lit if it's on air.
- The frame stores, which hold each camera's frames until they're shown, absorb drift but not jitter. Lines that come a little unevenly can turn one drop into dozens of drops and repeats. A `Simulation` has no jitter, so you only meet this with clocks of your own.

**Sound**
- Tracking sound skips or replays up to a frame at a cut, a drop or a repeat, and is a frame out for the one picture that's repeated.
- With tracking sound, a held note can dip as the camera drifts, even with no cut. Each change of delay is a short fade, which can nearly cancel a tone.
- Steady sound never skips or dips, but it can be half a frame out, or a frame and a half if you send each frame's lines all at once.
- The delay is never more than three frames, even for a picture that's older.

**Captions and the inset**
- A caption can only have printable ASCII, and the pasted characters above. At 160 by 120, it has room for 11 lines of 26 characters. Text that's too large, or has anything else such as an accented letter, is refused whole, and the last caption stays.
- An inset is refused with `:no_such_camera`, or in a tiny studio with `:inset_has_no_pixels` or `:no_room_for_inset`.

**Mistakes that panic**
- Passing `scan_line` or `run_frame` a buffer of the wrong size panics. So does giving a `Simulation` a studio or clocks that don't match its setup, or calling `run_frame` partway down a picture.
- Asking about a camera or a pixel that doesn't exist panics, and so does needing a frame number after the largest Int.
- A number that's outside its type's range panics, such as a negative camera or an `:auto` of 0 frames.

## What's proved
Stet's compiler proves these rules for every input. They're about calls that return, and [Limits](#limits) says which calls panic. The rules on a `Simulation` are proved with this package's own `shoot` functions, and not with yours.

**Pictures**
- Each camera has one *frame on show* at a time. That's a full set of lines, byte for byte, which it sent from the top down with one frame number. Each new frame on show has a higher number than the last.
- So no picture has parts of two frames, as long as no two frames share a number.
- Once any line of an unfinished frame has come twice, that frame is never shown.
- A picture's top line takes up each camera's newest whole frame, the buttons that have been pressed and the latest caption. Nothing changes the picture after that.
- Every pixel is made from the frames on show: the main picture, then the inset over that, and then the caption. A source with no frame is black.
- Each wipe has its proper shape. A dissolve goes evenly, in steps of a 32nd, with red, green and blue each rounded to the nearest level.
- The inset and its border are where NOTES.md says, and are never cut off. Each of its pixels is the rounded mean of a block of its source, so a flat color stays as it is.
- The inset changes no pixel outside its border. While it's off or cued, it changes no pixel of the program, no lamp, and not which camera the sound follows.
- Every pixel of a solid band is navy or a letter's white, on each output that shows the caption. The band's setting changes no pixel outside the band.
- `Simulation.run_frame` makes a whole picture, and leaves the studio's pixels in its `program` and `preview`.
- Any frame that a simulated camera finishes is, line for line, the frame that it shot, whatever was left in the studio.

**Lamps**
- A lamp is lit exactly when its camera has a frame, and some of it is in the program, in the main picture or the inset. What's behind a letter, a solid band, or the inset and its border doesn't count.
- If a lamp is dark, no pixel of the program depends on what that camera sent.
- If it's lit, a change from black to white in that camera would change a pixel, with the other sources black. A smaller change may be too faint to show, as at the start of a dissolve.

**Counts**
- A frame is counted once, as shown or dropped, if any of its lines was accepted. One that's unfinished isn't counted until the next begins, nor one that's still waiting to be shown. A frame of which nothing was accepted isn't counted at all.
- A frame is only dropped if one of its lines is missing, comes out of turn or comes twice before the frame is finished, or if a newer whole frame arrives before it's shown.
- Once a camera has a frame, each picture counts as one shown or one repeated for it. One camera's lines never change another's counts.

**Sound**
- The sound is exactly the microphone's, `sound_delay()` samples late, except during a fade.
- A fade starts exactly when the delay changes. It goes in even steps from the old delay to the new, over the first eighth of that picture.
- The delay starts at a frame and a half, and with `:steady` it never changes.
- With `:tracking`, the sound follows a camera that can be seen in the program: the outgoing one, or else the incoming one, or else the inset's. When that camera has a new frame, the delay becomes the time since the frame's top line arrived, up to three frames. Otherwise it stays as it was.

**Calls**
- `receive_line` accepts every line of the right size, camera and row, unless that line has already arrived, or a frame with a higher number has begun.
- `press` accepts every button, unless it names a missing camera, or an inset that has no pixels or doesn't fit. It changes the panel as that button says. Cuts and transitions leave the inset's settings and the band's alone.
- An `:auto` of n frames that's left to run swaps the program and the preview in its nth picture, except that the preview takes any source that's waiting. One that's pressed during another transition is accepted, but does nothing.
- `:program` ends any transition. From the next picture, no camera is on air but the chosen one and the inset's.
- A choice for the preview changes no pixel of the program, no lamp, and not which camera the sound follows, until a `:cut` or an `:auto` is pressed with no transition running.
- `load_caption` accepts exactly the text that fits, and is printable ASCII, curly quotes, en and em dashes and no-break spaces. Each of those takes one character's room, and one carriage return at the end of a line is ignored.
- A call that's refused changes nothing, except that a line which comes twice costs its frame if that's unfinished.
- `receive_line`, `scan_line`, `press` and `load_caption` never ask for memory. Nor does `run_frame`, apart from whatever your `shoot` does.

## What's only tested
- The program, the preview, the sound, the lamps and the counts are compared with a slow model, under random clocks, lines that are lost or come twice, and buttons, including the inset's and the band's. Another test lights each camera in turn, and sees whether the program changes. The inset is also compared with a plain layout, in studios of up to 50 by 50.
- Drawing a caption's letters from its text, and choosing the rows of its band, are only tested, against a plain layout at three sizes of letter and with both bands. So is that pasted words look as typed ones do. The proved rules start from the letters and the band as they were drawn.
- Which lines a `Simulation` shoots and when, how it numbers its frames, that `shoot` starts from black, and the sound that it passes on are only tested, mostly against a studio that's run by hand. Cameras and a microphone that record the time show that its sound is in step with its picture, and that `:steady` is about half a frame out at most, for clocks within 1% of the studio's.
- A camera that restarts, goes back and skips at random is compared with a log of all that it sent.
- Simulations and studios are paired, saved and put back at random, and each picture has to be a whole frame that was shot.
- The helpers `rgb`, `to_rgb`, `pixel_at` and `set_pixel`, the getters `counts` and `next_frame_number`, and which reason a refusal gives are only tested.
- The first service above is built and run, and has to print what's shown.
