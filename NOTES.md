# Notes

## Open questions about the spec
- **What should the sound do when the picture's delay changes?** A frame store delays each camera by
  one to two frames, so the delay jumps at a cut, a drop or a repeat. By default the sound follows
  the picture exactly, and so skips or replays up to a frame, under a short crossfade. That can be
  heard in music, so `:steady` is offered too, which never skips but can be half a frame out.
- **Does a camera "contribute" if it's selected but can't be seen?** We say no. Its lamp is dark
  until its first whole frame has arrived, and while a wipe or a caption's letters hide all of it.
  The sound isn't tied to any camera, so it never lights a lamp.

## Rules that must always hold
1. No picture, on the program or the preview, has parts of two frames from the same camera.
2. A camera's lamp is lit exactly when some of that camera is in the program picture.
3. Every frame that's repeated or dropped is counted once, against the camera that it came from.
4. What I hear was recorded when the picture that I see was shot.
5. A button never changes a picture partway down. It acts on the next whole picture.
6. Once the studio is set up, it asks for no more memory, however long the service runs.
