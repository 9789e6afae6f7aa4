# Reviews

## 2027-01-09, of ab0668e
One bug, and five things for the owner to decide. Unless it says otherwise, each case has a studio
of 160 by 120, with 1920 samples to a picture and camera 0 on the program.

### Bug: a Simulation that moves to another studio can put two frames in one picture
Input:
1. Make two studios, `a` and `b`, with one camera each. Make two simulations, `red` and `blue`, each
   with `CameraClock { drift_ppm: 10_000 }`, whose `shoot` fills every line with that color.
2. Run 50 pictures of `red` on `a`, and 50 of `blue` on `b`.
3. Run two pictures of `blue` on `a`.

Right answer: each picture is all red or all blue, and the red frame that was never finished counts
as dropped. SPEC.md says that no picture has parts of two frames from one camera, and NOTES.md says
that a Simulation can use a studio that has had other frames. The caller chose no frame number, so
README.md's warning against using one twice isn't something that it could have heeded.

What it did: the second picture's program is red in rows 0 to 59 and blue in rows 60 to 119. The
lamp is lit, `dropped` is 0, and nothing is refused or panics. It also happens with
`switch_on: 60`, and with `drift_ppm: -100` (the first picture, in row 119).

One studio is enough, if two simulations take turns on it and it's sometimes put back to a saved
copy: 161 of 120,000 such pictures were torn. None was with only one simulation, or without the
saved copy, whether or not slides were sent by hand.

### For the owner to decide
1. **A camera that restarts partway through a frame can tear a picture, unless the caller renumbers
   it.** Send frames 0 to 2, then rows 0 to 59 of frame 3, and then new frames from 0 again. They're
   refused up to row 59 of the new frame 3, whose rows 60 to 119 are accepted and go on air under the
   old frame's top half. The caller is told to renumber, but NOTES.md also says that such lines are
   "refused until they're higher again", and these weren't higher. Should a frame be given up once
   one of its lines has come twice?
2. **One wrong frame number freezes a camera, with its lamp lit.** After frame 0, one stray line
   numbered 1,000,000 had frames 1 to 100 all refused. A camera with an 8-bit count froze for good
   on frame 255. Only the caller's renumbering brings it back, and refused frames count as repeats,
   never as drops. Should the studio recover by itself?
3. **A frame that's wholly lost isn't counted as dropped.** Frames 1, 2 and 4, one to a picture,
   count no drop and no repeat. NOTES.md says so, but SPEC.md says that each dropped frame is
   counted. Should a skipped number count?
4. **Lines that come out of turn cost the whole frame, with no refusal.** With rows 5 and 6 swapped
   in each of ten frames, every line was accepted, the program stayed black, and nine drops were
   counted. NOTES.md says so. Will real cameras' lines always come in order?
5. **The default sound warbles on a held note, even with no cut, drop or repeat.** Each line that
   the camera on air drifts changes the delay, and the crossfade can nearly cancel a tone. In a
   minute of 1,500 Hz, the level dipped below half, and as low as 13%, in 18 pictures at 100 ppm, and
   in 1,200 of the 1,500 at the 1% of README.md's example. README.md recommends `:steady` for music,
   which had no dips, but only warns of skips at a cut. Should a church's default be `:steady`?

### What else was tried, with nothing found
- A built caller of the package was compared, line by line, with a separate model in Python: pixels,
  sound, lamps, counts and which calls are refused. That was 55,000 pictures in 1,862 studios, from
  1 to 323 pixels wide, with up to three cameras at 0.3 to 2.5 times the studio's rate. It had lost,
  repeated and stray lines, frame numbers near both ends of Int, every button partway down a
  picture, both bands, and random text, some of it too long or not ASCII.
- README.md's example was built in a new project and run, and nine of the rehearsal's pictures were
  looked at.
- The benchmark's hour took 1.4 s, or up to 3.7 s with an inset. It also ran at 1920 by 1080, at
  65,535 wide, at 65,535 high, and with 1,000 cameras.
- Tracking sound matched every new picture to the sample, at drifts from -50% to +100%. `:steady`
  was about half a frame out at up to 1%, and a whole frame out at +100%.

## 2027-01-09, second review, of 8d34e37
The code is as it was for the review above. No separate bug turned up, but that review's bug is
wider than it says, and there are four more things for the owner to decide. The studios are the same
size as above.

### Bug (the one above, still open): one Simulation is enough to put two frames in a picture
Input:
1. Make three studios, `a`, `b` and `c`, with one camera each, on the program. Make one simulation
   with `CameraClock { drift_ppm: 10_000 }`, whose `shoot` fills each line with `shot.frame + 1`.
2. Run 50 pictures on `a`, 50 on `b` and 50 on `c`.
3. Run two more on `a`.

Right answer: each picture is from one frame, as SPEC.md says, and frame 50, which `a` never got the
end of, counts as dropped. The caller chose no frame number.

What it did: the last picture has frame 50 in row 0 and row 59, and frame 151 in row 60 and row 119.
The lamp is lit, `dropped` is 0, and nothing is refused. It does the same at 100 ppm, with 5,000
pictures on each studio.

It also happens with one simulation and one studio. Save a copy of the studio at the start and
another after 50 pictures, and run 50 more. Go back to the first copy and run 50, and then go back
to the second and run two. The review above saw no tear with one simulation, and README.md only
warns of one that takes over from another, so a fix should be tried on these inputs too.

### For the owner to decide
6. **Pressing black during a transition doesn't take the cameras off air.** Ten pictures into a
   dissolve of 25 from camera 0 to camera 1, press `:program(:black)`. Camera 1 stays on air with
   its lamp lit, and fills the picture when the dissolve ends. NOTES.md says that the button
   replaces only that side, but it's what a volunteer would reach for in an emergency. Should
   `:program` end the transition?
7. **Lining up the next shot a moment early puts it on air, unchecked.** After 24 pictures of that
   dissolve, press `:preview(:camera(2))`, and the next picture is all camera 2. That's in NOTES.md,
   but so is "an `:auto` of one frame is a cut", and here they differ. With no picture between the
   presses, `:cut` and then that button put camera 1 on air, while `:auto(:dissolve, 1)` and then
   that button put camera 2 on air. Should `:preview` wait for the transition to end?
8. **A little jitter turns one dropped frame into seconds of stutter.** Send ten minutes from a
   camera that's 50 ppm fast and starts 60 lines in. With even timing, one frame is dropped. With
   each line up to one line late (a third of a millisecond), and still in order, 28 are dropped and
   27 repeated. The default sound jumps by over half a frame 31 times in about four seconds. A
   `Simulation` has no jitter, so only a caller with clocks of its own meets this. Should the frame
   stores absorb jitter as well as drift?
9. **Words pasted from a hymnal are refused, and the last verse stays on air.** With "Verse 1" on
   air, "O’er the hills" (a curly apostrophe), "Noël" and "Amen" with a carriage return were each
   refused, as NOTES.md says, and the picture didn't change. Should curly quotes and accented
   letters be drawn as plain ones?

### What else was tried, with nothing found
- In a new project that adds the package, `stet release` and `stet prove deps` pass, as does
  `stet release` of the package itself.
- Development, optimized and release builds of a caller gave the same pixels, sound, lamps and
  counts. That was in seven studios from 1 by 1 to 641 by 481, with 0 to 4 cameras and 0 to 1,920
  samples to a picture, using every effect, inset size, corner and band.
- Three hours of service, with a new caption in every picture, took a steady 892 KB of memory.
- Odd widths, ten times the cameras, a hundred times the samples, a new caption in every picture,
  and studios of 8 by 65,535 and 65,535 by 16 showed no sudden slowness.
- For 500 pictures, the program was fed back to its own inset, and on to a second studio along with
  its sound. The second studio's picture and sound were both one picture late.
- A camera that's unplugged halfway down a frame keeps its last whole one, and counts repeats. The
  half frame isn't counted as dropped, as README.md says.
- The rehearsal's two files were decoded by a separate program. The lamps that are drawn match the
  report, and each of the bell's flashes starts within a picture of its sound.
