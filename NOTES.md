# Notes

## Open questions about the spec
None.

## Rules that must always hold
1. No picture, on the program or the preview, has parts of two frames from the same camera. That
   holds if the camera is both in the main picture and in the inset, and however simulations and
   studios are paired, saved or put back.
2. A camera's lamp is lit exactly when some of that camera is in the program, inset included.
3. Every frame that's repeated or dropped is counted once, against the camera that it came from.
4. What I hear was recorded when the picture that I see was shot, unless that picture is a repeat or
   over three frames old, or the sound is `:steady`. If I see several cameras, that's true of the
   one that the sound follows.
5. A button never changes a picture partway down. It acts on the next whole picture.
6. Once the studio is set up, it asks for no more memory, however long the service runs.
7. The inset never changes a pixel outside its border. While it's off or cued, it changes nothing on
   air: picture, sound or lamps.
8. Every pixel of a solid band is navy, or the white of a letter, and making the band solid changes
   no pixel outside it.
9. A source that I choose for the preview changes nothing on air until I make a further cut or
   start another transition.
10. Pasted words fit and look exactly as they would if I had typed them plainly.

## Other rules
- A line that comes twice costs an unfinished frame even if its pixels are the same. That frame's
  other lines are still accepted, and it counts as dropped when the next frame begins. A line of the
  wrong size doesn't count as having come.
- Where several refusals apply, the first of these is given. For a line, it's the camera, the row,
  the size, and then the frame's number. For a caption, it's the first character that can't be
  drawn, and then the size. For an inset, it's the camera, having no pixels, and then having no room
  for its border and gaps.
- A Simulation can use a studio that has had frames sent by hand. If one is sent while the simulated
  camera is partway through its own, the camera's is dropped.
- When a simulated camera can't finish a studio's frame, that frame counts as dropped when the
  camera begins its next. The camera's clock and its count of frames carry on as usual.
- Any weight in a dissolve, or in an inset's mean, counts as being seen, even if it rounds away. The
  sound isn't tied to any camera, so it never lights a lamp.
- A transition is running from the moment that its button is pressed, and its last picture is all
  the incoming source. So an `:auto` of one frame is a cut.
- The preview takes a waiting source in the picture in which the transition ends, however that
  happens, and uses it just once. A missing camera is refused at once, and doesn't wait.
- The pasted characters are U+2018 and U+2019, drawn as ', U+201C and U+201D, drawn as ", U+2013 and
  U+2014, drawn as -, and U+00A0, drawn as a space.
- A solid band is navy, (0, 0, 8) in levels of red, green and blue. It takes the same rows as the
  see-through one, across the whole width. A caption with no lines has no band of either kind.
- With n as 2, 3 or 4, the inset's picture is the studio's width and height divided by n, rounded
  down. Each pixel is the mean of an n by n block of the source, counted from the top left, with
  each channel rounded to the nearest level, halves up. Columns and rows that are left over aren't
  used.
- A white border, one pixel thick, goes around the outside of that picture. Its gap to the nearest
  side is a sixteenth of the studio's width, and to the top or bottom a sixteenth of its height,
  both rounded down.
- A frame counts as shot when its top line arrives. Any time before that isn't in the sound's delay.
