# Notes

## Open questions about the spec
- **What should the sound do when the picture's delay changes?** A frame store delays each camera by
  one to two frames, so the delay jumps at a cut, a drop or a repeat. By default the sound follows
  the picture exactly, and so skips or replays up to a frame, under a short crossfade. That can be
  heard in music, so `:steady` is offered too, which never skips but can be half a frame out.
  Even the default is a frame out for the one picture in which the camera on air repeats.
- **Does a camera "contribute" if it's selected but can't be seen?** We say no. Its lamp is dark
  until its first whole frame has arrived, and while a wipe or a caption's letters hide all of it.
  Any weight in a dissolve counts, even one that rounds away between the colors that are there.
  The sound isn't tied to any camera, so it never lights a lamp.
- **Is a frame "dropped" if none of it arrives?** We say no, so frames 1, 2 and 4 count no drop, and
  at most a repeat. Counting the missing numbers would rule out numbering frames by their time.
- **May a camera's frame numbers go back?** We say no, and refuse its lines until they're higher
  again, since a lower number can't be told from a late line. So the caller has to renumber a camera
  that restarts, or whose count wraps around. The alternative is a call that announces a restart.

## Rules that must always hold
1. No picture, on the program or the preview, has parts of two frames from the same camera.
2. A camera's lamp is lit exactly when some of that camera is in the program picture.
3. Every frame that's repeated or dropped is counted once, against the camera that it came from.
4. What I hear was recorded when the picture that I see was shot, unless that picture is a repeat or
   over three frames old, or the sound is `:steady`.
5. A button never changes a picture partway down. It acts on the next whole picture.
6. Once the studio is set up, it asks for no more memory, however long the service runs.

## Other rules
- Every camera's repeats and drops are counted, whether or not it's on air. Nothing counts as a
  repeat before a camera's first whole frame.
- A frame with a missing line counts as dropped when the camera's next frame begins.
- A line of a camera's latest frame that has already arrived is refused, so that a caller who
  forgets to number frames is told. A line that comes out of turn is accepted, but its frame is
  dropped, even if the missing line comes later. Once the next frame has begun, that line is
  refused, and changes no count.
- A Simulation can use a studio that has had other frames. If a frame is sent by hand while the
  simulated camera is partway through one, that one is dropped, and the camera carries on.
- A camera that stops stays on its last frame, with its lamp lit if it's on air.
- The last picture of a transition is all the incoming source, and the buses swap there. So an
  `:auto` of one frame is a cut.
- During a transition, `:auto` is ignored, `:cut` finishes it, and `:program` or `:preview`
  replaces that side of it.
- The preview shows the preview bus and the caption, and never the transition.
- A caption that doesn't fit, or has a character that the font lacks, is refused whole. Loading
  text while the caption is on air changes it on air.
- A frame counts as shot when its top line arrives. Any time before that isn't in the sound's delay.
- Tracking sound follows the outgoing camera while its lamp is lit, and otherwise the incoming one.
  A repeated picture or a black program leaves the delay as it was.
- The sound's delay starts at a frame and a half, and is never more than three frames, even for a
  picture that's older. A change of delay is crossfaded over the first eighth of a picture.
- A picture is at most 65,535 pixels each way, and all cameras have the studio's size.
