import ./tests/rig {
  Pictures, blue, empty_studio, green, lamps, ready_studio, red, scan, scan_rows, send,
  show_caption, white,
}

test "a cut swaps the program and the preview, and moves the lamp" {
  var mixer = ready_studio(1, 2)
  expect scan(edit mixer) == Pictures { program: [red, red], preview: [blue, blue] }
  expect lamps(mixer) == [true, false, false]

  mixer.press(:cut)
  expect lamps(mixer) == [true, false, false]
  expect scan(edit mixer) == Pictures { program: [blue, blue], preview: [red, red] }
  expect lamps(mixer) == [false, true, false]
}

test "a button or a frame that comes partway down waits for the next picture" {
  var mixer = ready_studio(1, 2)
  _ = scan_rows(edit mixer, 1)
  mixer.press(:cut)
  send(edit mixer, 0, 1, green)
  expect scan_rows(edit mixer, 1) == Pictures { program: [red], preview: [blue] }
  expect lamps(mixer) == [true, false, false]
  expect scan(edit mixer) == Pictures { program: [blue, blue], preview: [green, green] }
}

test "bad lines and buttons are refused" {
  var mixer = ready_studio(1, 2)
  expect mixer.receive_line(3, 1, 0, [0, 0]) fails :no_such_camera
  expect mixer.receive_line(0, 1, 2, [0, 0]) fails :no_such_row
  expect mixer.receive_line(0, 1, 0, [0, 0, 0]) fails :wrong_line_size
  expect mixer.receive_line(0, 0, 0, [0, 0]) fails :line_sent_twice
  expect mixer.press(:program(:camera(3))) fails :no_such_camera
  expect mixer.press(:preview(:camera(3))) fails :no_such_camera
  expect scan(edit mixer) == Pictures { program: [red, red], preview: [blue, blue] }
}

test "a wipe crosses the picture, with both lamps lit, and then swaps the buses" {
  var mixer = ready_studio(3, 1)
  mixer.press(:auto(:wipe(:left_to_right), 3))
  expect scan(edit mixer).program == [blue, red, red] and lamps(mixer) == [true, true, false]
  expect scan(edit mixer) == Pictures { program: [blue, blue, red], preview: [blue, blue, blue] }
  expect scan(edit mixer) == Pictures { program: [blue, blue, blue], preview: [red, red, red] }
  expect lamps(mixer) == [false, true, false] and mixer.panel.transition is none
}

test "a dissolve blends the two cameras" {
  var mixer = ready_studio(5, 1)
  mixer.press(:auto(:dissolve, 2))
  expect scan(edit mixer).program == List.filled(5, rgb(128, 0, 128))
  expect lamps(mixer) == [true, true, false]
}

test "a slow transition doesn't light the next lamp until that camera can be seen" {
  var mixer = ready_studio(32, 1)
  mixer.press(:auto(each(Effect.dissolve, :wipe(:left_to_right)), 64))
  expect scan(edit mixer).program == List.filled(32, red) and lamps(mixer) == [true, false, false]
  expect scan(edit mixer).program != List.filled(32, red) and lamps(mixer) == [true, true, false]
}

test "a lamp goes out as soon as a wipe has covered its camera" {
  var mixer = ready_studio(2, 1)
  mixer.press(:auto(:wipe(:diamond), 10))
  for _ in 0..6 { expect scan(edit mixer).program == [red, red] }
  expect scan(edit mixer).program == [blue, blue] and lamps(mixer) == [false, true, false]
  expect mixer.panel.transition is not none
}

test "a second auto is ignored, and a cut ends the transition" {
  var mixer = ready_studio(4, 1)
  mixer.press(:auto(:wipe(:left_to_right), 4))
  _ = scan(edit mixer)
  mixer.press(:auto(:dissolve, 1))
  expect scan(edit mixer).program == [blue, blue, red, red]

  mixer.press(:cut)
  for _ in 0..3 { expect scan(edit mixer).program == [blue, blue, blue, blue] }
}

test "a cued caption is on the preview, and one that's on air is on both" {
  var mixer = ready_studio(6, 13)
  mixer.load_caption(["I"])
  for (mode, on_program, on_preview) in [
    (CaptionMode.cued, 0, 11),
    (:on_air, 11, 11),
    (:off, 0, 0),
  ] {
    mixer.press(:caption(mode))
    pictures = scan(edit mixer)
    expect pictures.program.count(pixel => pixel == white) == on_program
    expect pictures.preview.count(pixel => pixel == white) == on_preview
  }
}

test "a caption that's put on air before any text is loaded shows nothing" {
  var mixer = ready_studio(6, 13)
  plain = scan(edit mixer)
  mixer.press(:caption(:on_air))
  expect scan(edit mixer) == plain
}

test "new text waits for the next picture, and refused text changes nothing" {
  var mixer = ready_studio(6, 13)
  show_caption(edit mixer, ["I"])
  whole = scan(edit mixer)
  top = scan_rows(edit mixer, 5)
  mixer.load_caption(["-"])
  expect mixer.load_caption(["too long"]) fails :too_large(_)
  expect top.program + scan_rows(edit mixer, 8).program == whole.program
  for _ in 0..3 {
    expect scan(edit mixer).program.count(pixel => pixel == white) == 5
  }
}

test "a camera that's wholly behind a letter has a dark lamp" {
  var mixer = ready_studio(7, 13)
  show_caption(edit mixer, ["I"])
  before = scan(edit mixer)

  // The diamond opens with the middle pixel, which is on the letter's stem.
  mixer.press(:auto(:wipe(:diamond), 10))
  expect scan(edit mixer) == before and lamps(mixer) == [true, false, false]
  expect scan(edit mixer) != before and lamps(mixer) == [true, true, false]
}

test "a picture's lines share out all of its samples" {
  var mixer =
    Studio.new(Setup { shape: Shape { width: 1, height: 4 }, cameras: 0, samples_per_frame: 10 })
  for expected in [2, 3, 2, 3, 2] {
    expect mixer.samples_in_line() == expected
    _ = scan_rows(edit mixer, 1)
  }
}

test "the sound takes the delay of the camera on air" {
  var mixer = ready_studio(2, 4, samples: 40)
  _ = scan_rows(edit mixer, 1)
  send(edit mixer, 0, 1, red)
  _ = scan_rows(edit mixer, 2)
  send(edit mixer, 1, 1, blue)
  _ = scan_rows(edit mixer, 2)
  expect mixer.sound_delay() == 30

  // It stays with the outgoing camera until a transition is over.
  mixer.press(:auto(:dissolve, 2))
  for (frame, delay) in [(2, 30), (3, 10)] {
    send(edit mixer, 0, frame, red)
    _ = scan_rows(edit mixer, 2)
    send(edit mixer, 1, frame, blue)
    _ = scan_rows(edit mixer, 2)
    expect mixer.sound_delay() == delay
  }
}

test "the sound follows a camera that fades up from black" {
  var mixer = ready_studio(2, 4, samples: 40)
  mixer.press(:program(:black))
  _ = scan_rows(edit mixer, 3)
  expect mixer.sound_delay() == 60

  send(edit mixer, 1, 1, blue)
  mixer.press(:auto(:dissolve, 2))
  _ = scan_rows(edit mixer, 2)
  expect mixer.sound_delay() == 10
}

test "the sound follows the incoming camera if the outgoing one has a dark lamp" {
  var mixer = ready_studio(2, 4, [red, blue], samples: 40)
  mixer.press(:program(:camera(2)))
  _ = scan_rows(edit mixer, 3)
  send(edit mixer, 1, 1, blue)
  mixer.press(:auto(:dissolve, 2))
  _ = scan_rows(edit mixer, 2)
  expect lamps(mixer) == [false, true, false] and mixer.sound_delay() == 10
}

test "the delay reaches back to the shot's first sample, when lines have uneven shares" {
  var mixer = empty_studio(1, 4, cameras: 1, samples: 10)

  // The lines have 2, 3, 2 and 3 samples.
  (row, delay) = each((0, 10), (1, 8), (2, 5), (3, 3))
  _ = scan_rows(edit mixer, 4 + row)
  mixer.receive_line(0, 0, 0, [0, 0])
  _ = scan_rows(edit mixer, 4 - row)
  for lower in 1..4 { mixer.receive_line(0, 0, lower, [0, 0]) }
  _ = scan_rows(edit mixer, 1)
  expect mixer.sound_delay() == delay
}

test "a stalled camera leaves the delay alone, and a very late frame gets the longest" {
  var mixer = ready_studio(1, 2, samples: 20)
  mixer.receive_line(0, 1, 0, [0, 0])
  for _ in 0..9 {
    _ = scan(edit mixer)
    expect mixer.sound_delay() == 0
  }

  mixer.receive_line(0, 1, 1, [0, 0])
  _ = scan(edit mixer)
  expect mixer.sound_delay() == 60
}

test "the sound fades across a cut, over an eighth of a picture" {
  var mixer =
    Studio.new(Setup { shape: Shape { width: 1, height: 1 }, cameras: 1, samples_per_frame: 32 })
  var program = [u8(0); 2], preview = copy program, sound = [i16(0); 32]
  for _ in 0..2 {
    mixer.scan_line([i16(1000); 32], edit program, edit preview, edit sound)
  }

  // This frame has no delay, so the sound jumps from the loud past to the quiet present.
  send(edit mixer, 0, 0, red)
  mixer.press(:program(:camera(0)))
  mixer.scan_line([i16(0); 32], edit program, edit preview, edit sound)
  expect sound[..6] == [800, 600, 400, 200, 0, 0]
}

test "a pixel is RGB565, in two bytes with the low one first" {
  expect [rgb(255, 0, 0), rgb(0, 255, 0), rgb(0, 0, 255)] == [red, green, blue]
  expect rgb(0x10, 0x44, 0xa7) == 0x1234 and to_rgb(0x1234) == [16, 68, 164]

  var line = [u8(1), 2, 3, 4, 5, 6]
  set_pixel(edit line, 1, 0x1234)
  expect line == [1, 2, 0x34, 0x12, 5, 6] and pixel_at(line, 2) == 0x0605
}

test "a refusal says what was wrong" {
  (refusal, words) = each(
    (Refusal.no_such_camera, "no camera"),
    (Refusal.no_such_row, "below the bottom"),
    (Refusal.wrong_line_size, "two bytes for each pixel"),
    (Refusal.line_sent_twice, "already arrived"),
    (Refusal.frame_too_old, "already begun"),
    (Refusal.inset_has_no_pixels, "no pixels"),
    (Refusal.no_room_for_inset, "wouldn't fit"),
  )

  expect "{refusal}".contains(words)
}
