// What all of the calls share: when they take effect, how they refuse, and what a pixel is. Each
// feature has its own file in tests/.
import ./tests/rig { Pictures, blue, green, lamps, ready_studio, red, scan, scan_rows, send }

test "a button or a frame that comes partway down waits for the next picture" {
  var mixer = ready_studio(1, 2)
  _ = scan_rows(edit mixer, 1)
  mixer.press(:cut)
  send(edit mixer, 0, 1, green)
  expect scan_rows(edit mixer, 1) == Pictures { program: [red], preview: [blue] }
  expect lamps(mixer) == [true, false, false]
  expect scan(edit mixer) == Pictures { program: [blue, blue], preview: [green, green] }
}

test "bad lines and buttons are refused" {
  var mixer = ready_studio(1, 2)
  expect mixer.receive_line(3, 1, 0, [0, 0]) fails :no_such_camera
  expect mixer.receive_line(0, 1, 2, [0, 0]) fails :no_such_row
  expect mixer.receive_line(0, 1, 0, [0, 0, 0]) fails :wrong_line_size
  expect mixer.receive_line(0, 0, 0, [0, 0]) fails :line_sent_twice
  expect mixer.press(:program(:camera(3))) fails :no_such_camera
  expect mixer.press(:preview(:camera(3))) fails :no_such_camera
  expect scan(edit mixer) == Pictures { program: [red, red], preview: [blue, blue] }
}

test "a pixel is RGB565, in two bytes with the low one first" {
  expect [rgb(255, 0, 0), rgb(0, 255, 0), rgb(0, 0, 255)] == [red, green, blue]
  expect rgb(0x10, 0x44, 0xa7) == 0x1234 and to_rgb(0x1234) == [16, 68, 164]

  var line = [u8(1), 2, 3, 4, 5, 6]
  set_pixel(edit line, 1, 0x1234)
  expect line == [1, 2, 0x34, 0x12, 5, 6] and pixel_at(line, 2) == 0x0605
}

test "a refusal says what was wrong" {
  (refusal, words) = each(
    (Refusal.no_such_camera, "no camera"),
    (Refusal.no_such_row, "below the bottom"),
    (Refusal.wrong_line_size, "two bytes for each pixel"),
    (Refusal.line_sent_twice, "already arrived"),
    (Refusal.frame_too_old, "already begun"),
    (Refusal.inset_has_no_pixels, "no pixels"),
    (Refusal.no_room_for_inset, "wouldn't fit"),
  )

  expect "{refusal}".contains(words)
}
