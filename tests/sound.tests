// How late the sound is, which camera it follows, and how it fades from one delay to another.
import ../studio { Setup, Shape, Studio }
import ./rig { blue, empty_studio, lamps, ready_studio, red, scan, scan_rows, send }

test "a picture's lines share out all of its samples" {
  var mixer =
    Studio.new(Setup { shape: Shape { width: 1, height: 4 }, cameras: 0, samples_per_frame: 10 })
  for expected in [2, 3, 2, 3, 2] {
    expect mixer.samples_in_line() == expected
    _ = scan_rows(edit mixer, 1)
  }
}

test "the sound takes the delay of the camera on air" {
  var mixer = ready_studio(2, 4, samples: 40)
  _ = scan_rows(edit mixer, 1)
  send(edit mixer, 0, 1, red)
  _ = scan_rows(edit mixer, 2)
  send(edit mixer, 1, 1, blue)
  _ = scan_rows(edit mixer, 2)
  expect mixer.sound_delay() == 30

  // It stays with the outgoing camera until a transition is over.
  mixer.press(:auto(:dissolve, 2))
  for (frame, delay) in [(2, 30), (3, 10)] {
    send(edit mixer, 0, frame, red)
    _ = scan_rows(edit mixer, 2)
    send(edit mixer, 1, frame, blue)
    _ = scan_rows(edit mixer, 2)
    expect mixer.sound_delay() == delay
  }
}

test "the sound follows a camera that fades up from black" {
  var mixer = ready_studio(2, 4, samples: 40)
  mixer.press(:program(:black))
  _ = scan_rows(edit mixer, 3)
  expect mixer.sound_delay() == 60

  send(edit mixer, 1, 1, blue)
  mixer.press(:auto(:dissolve, 2))
  _ = scan_rows(edit mixer, 2)
  expect mixer.sound_delay() == 10
}

test "the sound follows the incoming camera if the outgoing one has a dark lamp" {
  var mixer = ready_studio(2, 4, [red, blue], samples: 40)
  mixer.press(:program(:camera(2)))
  _ = scan_rows(edit mixer, 3)
  send(edit mixer, 1, 1, blue)
  mixer.press(:auto(:dissolve, 2))
  _ = scan_rows(edit mixer, 2)
  expect lamps(mixer) == [false, true, false] and mixer.sound_delay() == 10
}

test "the delay reaches back to the shot's first sample, when lines have uneven shares" {
  var mixer = empty_studio(1, 4, cameras: 1, samples: 10)

  // The lines have 2, 3, 2 and 3 samples.
  (row, delay) = each((0, 10), (1, 8), (2, 5), (3, 3))
  _ = scan_rows(edit mixer, 4 + row)
  mixer.receive_line(0, 0, 0, [0, 0])
  _ = scan_rows(edit mixer, 4 - row)
  for lower in 1..4 { mixer.receive_line(0, 0, lower, [0, 0]) }
  _ = scan_rows(edit mixer, 1)
  expect mixer.sound_delay() == delay
}

test "a stalled camera leaves the delay alone, and a very late frame gets the longest" {
  var mixer = ready_studio(1, 2, samples: 20)
  mixer.receive_line(0, 1, 0, [0, 0])
  for _ in 0..9 {
    _ = scan(edit mixer)
    expect mixer.sound_delay() == 0
  }

  mixer.receive_line(0, 1, 1, [0, 0])
  _ = scan(edit mixer)
  expect mixer.sound_delay() == 60
}

test "the sound fades across a cut, over an eighth of a picture" {
  var mixer =
    Studio.new(Setup { shape: Shape { width: 1, height: 1 }, cameras: 1, samples_per_frame: 32 })
  var program = [u8(0); 2], preview = copy program, sound = [i16(0); 32]
  for _ in 0..2 {
    mixer.scan_line([i16(1000); 32], edit program, edit preview, edit sound)
  }

  // This frame has no delay, so the sound jumps from the loud past to the quiet present.
  send(edit mixer, 0, 0, red)
  mixer.press(:program(:camera(0)))
  mixer.scan_line([i16(0); 32], edit program, edit preview, edit sound)
  expect sound[..6] == [800, 600, 400, 200, 0, 0]
}
