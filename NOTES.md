# Notes

## Open questions about the spec
None.

## Rules that must always hold
1. No picture, on the program or the preview, has parts of two frames from the same camera. That
   holds if the camera is both in the main picture and in the inset, and however simulations and
   studios are paired, saved or put back.
2. A camera's lamp is lit exactly when some of that camera is in the program, inset included.
3. Every frame that's repeated or dropped is counted once, against the camera that it came from.
4. What I hear was recorded when the picture that I see was shot, unless that picture is a repeat or
   over three frames old, or the sound is `:steady`. If I see several cameras, that's true of the
   one that the sound follows.
5. A button never changes a picture partway down. It acts on the next whole picture.
6. Once the studio is set up, it asks for no more memory, however long the service runs.
7. The inset never changes a pixel outside its border. While it's off or cued, it changes nothing on
   air: picture, sound or lamps.
8. Every pixel of a solid band is navy, or the white of a letter, and making the band solid changes
   no pixel outside it.
9. A source that I choose for the preview changes nothing on air until I make a further cut or
   start another transition.
10. Pasted words fit and look exactly as they would if I had typed them plainly.

## Other rules
- Every camera's repeats and drops are counted, whether or not it's on air, and a frame counts once
  wherever it's shown. Nothing counts as a repeat before a camera's first whole frame.
- A frame with a missing line counts as dropped when the camera's next frame begins. One of which
  nothing arrives isn't counted, so frames 1, 2 and 4 count no drop, and at most a repeat.
- A camera's frame numbers never go back. Its lines are refused until they catch up, so the caller
  has to renumber a camera that restarts, or whose count wraps around.
- Once any line of an unfinished frame has come twice, whatever its pixels, that frame is never
  shown, and counts as dropped when the next begins. Its lines that haven't yet come are still
  accepted. That's all that a refusal can change: a repeated line of a finished frame, or a line of
  the wrong size, costs nothing.
- A line of a camera's latest frame that has already arrived is refused, so that a caller who
  forgets to number frames is told. A line that comes out of turn is accepted, but its frame is
  dropped, even if the missing line comes later. Once the next frame has begun, that line is
  refused, and changes no count.
- A Simulation can use a studio that has had other frames. If a frame is sent by hand while the
  simulated camera is partway through one, that one is dropped, and the camera carries on.
- A simulated camera only adds to a studio's unfinished frame if that's, pixel for pixel, what it
  has shot of its own. Otherwise the studio's frame counts as dropped when the camera begins its
  next, and the camera's clock and its count of frames carry on as usual.
- A camera that's selected but can't be seen has a dark lamp. That's so until its first whole frame
  has arrived, and while a wipe, the inset with its border, a caption's letters or a solid band
  hide all of it. The sound isn't tied to any camera, so it never lights a lamp.
- Any weight in a dissolve, or in an inset's mean, counts as being seen, even if it rounds away.
- A camera that stops stays on its last frame, with its lamp lit if it's on air.
- The last picture of a transition is all the incoming source, and the buses swap there. So an
  `:auto` of one frame is a cut.
- A transition is running from the moment that its button is pressed. During one, `:auto` is
  ignored, and `:cut` finishes it. `:program` ends it without a swap, and puts its source on air
  from the next picture, under any inset and caption.
- A source that's chosen for the preview during a transition waits, and the preview takes it in the
  picture in which the transition ends, however that happens. The latest choice wins, and is used
  once. A missing camera is refused at once, on either bus.
- The preview shows the preview bus, the inset and the caption, and never the transition.
- A caption that doesn't fit, or has a character that can't be drawn, is refused whole, and the last
  one stays. Loading text while the caption is on air changes it on air.
- Besides printable ASCII, a caption can have U+2018 and U+2019, drawn as ', U+201C and U+201D,
  drawn as ", U+2013 and U+2014, drawn as -, and U+00A0, drawn as a space. Each takes one
  character's room. One carriage return at the very end of a line is ignored.
- A new studio's band is see-through, and only the band's own button changes that. It's never
  refused, and pressing it while the caption is on air changes the band on air.
- A solid band is navy, (0, 0, 8) in levels of red, green and blue. It takes the same rows as the
  see-through one, across the whole width, wherever the caption is shown. A caption with no lines
  has no band of either kind.
- Nothing under a solid band on air counts as being seen, for the lamps or for the sound.
- A new studio's inset is off, and shows nothing in any mode until one is chosen. Choosing again
  while it's on air changes it on air. Its camera may be on the program or the preview too.
- With n as 2, 3 or 4, the inset's picture is the studio's width and height divided by n, rounded
  down. Each pixel is the mean of an n by n block of the source, counted from the top left, with
  each channel rounded to the nearest level, halves up. Columns and rows that are left over aren't
  used. A camera with no whole frame yet gives black.
- A white border, one pixel thick, goes around the outside of that picture. Its gap to the nearest
  side is a sixteenth of the studio's width, and to the top or bottom a sixteenth of its height,
  both rounded down.
- The inset lies over the main picture, and under the caption's band and letters. Cuts and
  transitions go on beneath it, and leave it and its settings alone.
- An inset on air lights its camera's lamp, if that camera has a frame and some of the inset's
  picture isn't under a letter or a solid band.
- An inset is refused if it names a missing camera, if its picture would have no pixels, or if it
  wouldn't fit with its border and gaps. The refusal gives the first of those reasons that applies.
- A frame counts as shot when its top line arrives. Any time before that isn't in the sound's delay.
- Tracking sound is the default. It follows the picture exactly, so it skips or replays up to a
  frame at a cut, a drop or a repeat, and is a frame out for the one picture that's repeated.
  `:steady` never skips, but can be half a frame out.
- Tracking sound follows the first of these that's a camera with a frame and can be seen in that
  role: the outgoing source, the incoming source, the inset on air. If there's none, or that
  camera's picture is a repeat, the delay stays as it was.
- The sound's delay starts at a frame and a half, and is never more than three frames, even for a
  picture that's older. A change of delay is crossfaded over the first eighth of a picture.
- A picture is at most 65,535 pixels each way, and all cameras have the studio's size.
