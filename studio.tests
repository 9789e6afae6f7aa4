import ./src/plain { line_of }

const red: Pixel = 0xf800
const green: Pixel = 0x07e0
const blue: Pixel = 0x001f
const white: Pixel = 0xffff

data Pictures { program: List<Pixel> = [], preview: List<Pixel> = [] }

fn Studio.send(edit self, camera: Size, frame: Int, color: Pixel) {
  line = line_of(List.filled(@setup.shape.width, color))
  for row in 0..@setup.shape.height { @receive_line(camera, frame, row, line) }
}

fn Studio.scan_rows(edit self, rows: Size) -> Pictures {
  var pictures = Pictures {}
  for _ in 0..rows {
    var program = List.filled(@setup.shape.line_size(), u8(0xaa)), preview = copy program
    var sound = List.filled(@samples_in_line(), i16(0))
    @scan_line(copy sound, edit program, edit preview, edit sound)
    pictures.program.append(program.load_le16s(pixel => pixel))
    pictures.preview.append(preview.load_le16s(pixel => pixel))
  }

  pictures
}

fn Studio.scan(edit self) -> Pictures { @scan_rows(@setup.shape.height) }

fn Studio.lamps(self) -> List<Bool> {
  List.filled_by(@setup.cameras, camera => @is_lamp_lit(camera))
}

// Camera 0 is red and on the program, camera 1 is green and on the preview, and camera 2 is dead.
fn ready_studio(width: picture.Side, height: picture.Side) -> Studio {
  var studio =
    Studio.new(Setup { shape: Shape { width, height }, cameras: 3, samples_per_frame: 10 * height })
  studio.send(0, 0, red)
  studio.send(1, 0, green)
  studio.press(:program(:camera(0)))
  studio.press(:preview(:camera(1)))
  studio
}

test "a cut swaps the program and the preview, and moves the lamp" {
  var studio = ready_studio(1, 2)
  expect studio.scan() == Pictures { program: [red, red], preview: [green, green] }
  expect studio.lamps() == [true, false, false]

  studio.press(:cut)
  expect studio.lamps() == [true, false, false]
  expect studio.scan() == Pictures { program: [green, green], preview: [red, red] }
  expect studio.lamps() == [false, true, false]
}

test "a button or a frame that comes partway down waits for the next picture" {
  var studio = ready_studio(1, 2)
  _ = studio.scan_rows(1)
  studio.press(:cut)
  studio.send(0, 1, blue)
  expect studio.scan_rows(1) == Pictures { program: [red], preview: [green] }
  expect studio.lamps() == [true, false, false]
  expect studio.scan() == Pictures { program: [green, green], preview: [blue, blue] }
}

test "a camera that has sent nothing shows black, and its lamp is dark" {
  var studio = ready_studio(1, 2)
  studio.press(:program(:camera(2)))
  expect studio.scan().program == [0, 0] and studio.lamps() == [false, false, false]
}

test "drops and repeats are counted against their own camera, on air or off" {
  var studio = ready_studio(1, 2)
  _ = studio.scan()
  for frame in 1..=3 { studio.send(1, frame, blue) }
  _ = studio.scan()
  expect studio.counts(0) == Counts { begun: 1, shown: 1, repeated: 1 }
  expect studio.counts(1) == Counts { begun: 4, shown: 2, dropped: 2 }
  expect studio.counts(2) == Counts {}
}

test "bad lines and buttons are refused" {
  var studio = ready_studio(1, 2)
  expect studio.receive_line(3, 1, 0, [0, 0]) fails :no_such_camera
  expect studio.receive_line(0, 1, 2, [0, 0]) fails :no_such_row
  expect studio.receive_line(0, 1, 0, [0, 0, 0]) fails :wrong_line_size
  expect studio.receive_line(0, 0, 0, [0, 0]) fails :line_sent_twice
  expect studio.press(:program(:camera(3))) fails :no_such_camera
  expect studio.press(:preview(:camera(3))) fails :no_such_camera
  expect studio.scan() == Pictures { program: [red, red], preview: [green, green] }
}

test "a line that came after a gap is refused the second time too" {
  var studio = ready_studio(1, 3)
  for row in [0, 2] { studio.receive_line(0, 1, row, line_of([blue])) }

  // The camera's next frame has the same number by mistake, and loses its top line.
  studio.receive_line(0, 1, 1, line_of([white]))
  expect studio.receive_line(0, 1, 2, line_of([white])) fails :line_sent_twice
  expect studio.scan().program == [red, red, red]

  studio.send(0, 2, green)
  expect studio.counts(0) == Counts { begun: 3, shown: 1, dropped: 1 }
}

test "a wipe crosses the picture, with both lamps lit, and then swaps the buses" {
  var studio = ready_studio(3, 1)
  studio.press(:auto(:wipe(:left_to_right), 3))
  expect studio.scan().program == [green, red, red] and studio.lamps() == [true, true, false]
  expect studio.scan() == Pictures { program: [green, green, red], preview: [green, green, green] }
  expect studio.scan() == Pictures { program: [green, green, green], preview: [red, red, red] }
  expect studio.lamps() == [false, true, false] and studio.panel.transition is none
}

test "a dissolve blends the two cameras" {
  var studio = ready_studio(5, 1)
  studio.press(:auto(:dissolve, 2))
  expect studio.scan().program == List.filled(5, rgb(128, 128, 0))
  expect studio.lamps() == [true, true, false]
}

test "a slow transition doesn't light the next lamp until that camera can be seen" {
  var studio = ready_studio(32, 1)
  studio.press(:auto(each(Effect.dissolve, :wipe(:left_to_right)), 64))
  expect studio.scan().program == List.filled(32, red) and studio.lamps() == [true, false, false]
  expect studio.scan().program != List.filled(32, red) and studio.lamps() == [true, true, false]
}

test "a lamp goes out as soon as a wipe has covered its camera" {
  var studio = ready_studio(2, 1)
  studio.press(:auto(:wipe(:diamond), 10))
  for _ in 0..6 { expect studio.scan().program == [red, red] }
  expect studio.scan().program == [green, green] and studio.lamps() == [false, true, false]
  expect studio.panel.transition is not none
}

test "a second auto is ignored, and a cut ends the transition" {
  var studio = ready_studio(4, 1)
  studio.press(:auto(:wipe(:left_to_right), 4))
  _ = studio.scan()
  studio.press(:auto(:dissolve, 1))
  expect studio.scan().program == [green, green, red, red]

  studio.press(:cut)
  for _ in 0..3 { expect studio.scan().program == [green, green, green, green] }
}

test "a cued caption is on the preview, and one that's on air is on both" {
  var studio = ready_studio(6, 13)
  studio.load_caption(["I"])
  for (mode, on_program, on_preview) in [
    (CaptionMode.cued, 0, 11),
    (:on_air, 11, 11),
    (:off, 0, 0),
  ] {
    studio.press(:caption(mode))
    pictures = studio.scan()
    expect pictures.program.count(pixel => pixel == white) == on_program
    expect pictures.preview.count(pixel => pixel == white) == on_preview
  }
}

test "a caption that's put on air before any text is loaded shows nothing" {
  var studio = ready_studio(6, 13)
  plain = studio.scan()
  studio.press(:caption(:on_air))
  expect studio.scan() == plain
}

test "new text waits for the next picture, and refused text changes nothing" {
  var studio = ready_studio(6, 13)
  studio.load_caption(["I"])
  studio.press(:caption(:on_air))
  whole = studio.scan()
  top = studio.scan_rows(5)
  studio.load_caption(["-"])
  expect studio.load_caption(["too long"]) fails :too_large(_)
  expect top.program + studio.scan_rows(8).program == whole.program
  for _ in 0..3 {
    expect studio.scan().program.count(pixel => pixel == white) == 5
  }
}

test "a camera that's wholly behind a letter has a dark lamp" {
  var studio = ready_studio(7, 13)
  studio.load_caption(["I"])
  studio.press(:caption(:on_air))
  before = studio.scan()

  // The diamond opens with the middle pixel, which is on the letter's stem.
  studio.press(:auto(:wipe(:diamond), 10))
  expect studio.scan() == before and studio.lamps() == [true, false, false]
  expect studio.scan() != before and studio.lamps() == [true, true, false]
}

test "a picture's lines share out all of its samples" {
  var studio =
    Studio.new(Setup { shape: Shape { width: 1, height: 4 }, cameras: 0, samples_per_frame: 10 })
  for expected in [2, 3, 2, 3, 2] {
    expect studio.samples_in_line() == expected
    _ = studio.scan_rows(1)
  }
}

test "the sound takes the delay of the camera on air" {
  var studio = ready_studio(2, 4)
  _ = studio.scan_rows(1)
  studio.send(0, 1, red)
  _ = studio.scan_rows(2)
  studio.send(1, 1, green)
  _ = studio.scan_rows(2)
  expect studio.sound_delay() == 30

  // It stays with the outgoing camera until a transition is over.
  studio.press(:auto(:dissolve, 2))
  for (frame, delay) in [(2, 30), (3, 10)] {
    studio.send(0, frame, red)
    _ = studio.scan_rows(2)
    studio.send(1, frame, green)
    _ = studio.scan_rows(2)
    expect studio.sound_delay() == delay
  }
}

test "the sound follows a camera that fades up from black" {
  var studio = ready_studio(2, 4)
  studio.press(:program(:black))
  _ = studio.scan_rows(3)
  expect studio.sound_delay() == 60

  studio.send(1, 1, green)
  studio.press(:auto(:dissolve, 2))
  _ = studio.scan_rows(2)
  expect studio.sound_delay() == 10
}

test "the sound follows the incoming camera if the outgoing one has a dark lamp" {
  var studio = ready_studio(2, 4)
  studio.press(:program(:camera(2)))
  _ = studio.scan_rows(3)
  studio.send(1, 1, green)
  studio.press(:auto(:dissolve, 2))
  _ = studio.scan_rows(2)
  expect studio.lamps() == [false, true, false] and studio.sound_delay() == 10
}

test "the delay reaches back to the shot's first sample, when lines have uneven shares" {
  var studio =
    Studio.new(Setup { shape: Shape { width: 1, height: 4 }, cameras: 1, samples_per_frame: 10 })
  studio.press(:program(:camera(0)))

  // The lines have 2, 3, 2 and 3 samples.
  (row, delay) = each((0, 10), (1, 8), (2, 5), (3, 3))
  _ = studio.scan_rows(4 + row)
  studio.receive_line(0, 0, 0, [0, 0])
  _ = studio.scan_rows(4 - row)
  for lower in 1..4 { studio.receive_line(0, 0, lower, [0, 0]) }
  _ = studio.scan_rows(1)
  expect studio.sound_delay() == delay
}

test "a stalled camera leaves the delay alone, and a very late frame gets the longest" {
  var studio = ready_studio(1, 2)
  studio.receive_line(0, 1, 0, [0, 0])
  for _ in 0..9 {
    _ = studio.scan()
    expect studio.sound_delay() == 0
  }

  studio.receive_line(0, 1, 1, [0, 0])
  _ = studio.scan()
  expect studio.sound_delay() == 60
}

test "the sound fades across a cut, over an eighth of a picture" {
  var studio =
    Studio.new(Setup { shape: Shape { width: 1, height: 1 }, cameras: 1, samples_per_frame: 32 })
  var program = [u8(0); 2], preview = copy program, sound = [i16(0); 32]
  for _ in 0..2 {
    studio.scan_line([i16(1000); 32], edit program, edit preview, edit sound)
  }

  // This frame has no delay, so the sound jumps from the loud past to the quiet present.
  studio.send(0, 0, red)
  studio.press(:program(:camera(0)))
  studio.scan_line([i16(0); 32], edit program, edit preview, edit sound)
  expect sound[..6] == [800, 600, 400, 200, 0, 0]
}

test "a pixel is RGB565, in two bytes with the low one first" {
  expect [rgb(255, 0, 0), rgb(0, 255, 0), rgb(0, 0, 255)] == [red, green, blue]
  expect rgb(0x10, 0x44, 0xa7) == 0x1234 and to_rgb(0x1234) == [16, 68, 164]

  var line = [u8(1), 2, 3, 4, 5, 6]
  set_pixel(edit line, 1, 0x1234)
  expect line == [1, 2, 0x34, 0x12, 5, 6] and pixel_at(line, 2) == 0x0605
}

test "a refusal says what was wrong" {
  (refusal, words) = each(
    (Refusal.no_such_camera, "no camera"),
    (Refusal.no_such_row, "below the bottom"),
    (Refusal.wrong_line_size, "two bytes for each pixel"),
    (Refusal.line_sent_twice, "already arrived"),
    (Refusal.frame_too_old, "already begun"),
    (Refusal.inset_has_no_pixels, "no pixels"),
    (Refusal.no_room_for_inset, "wouldn't fit"),
  )

  expect "{refusal}".contains(words)
}

test "each camera's next frame number follows the last one that it sent" {
  var studio = ready_studio(1, 2)
  studio.receive_line(1, 41, 1, [0, 0])
  expect List.filled_by(3, camera => studio.next_frame_number(camera)) == [1, 42, 0]
}

test "a line that comes after the next frame has begun doesn't cost that frame too" {
  var studio = ready_studio(1, 2)
  _ = studio.scan()
  studio.receive_line(0, 1, 0, line_of([blue]))
  studio.receive_line(0, 2, 0, line_of([white]))
  expect studio.receive_line(0, 1, 1, line_of([blue])) fails :frame_too_old
  studio.receive_line(0, 2, 1, line_of([white]))
  expect studio.scan().program == [white, white]
  expect studio.counts(0) == Counts { begun: 3, shown: 2, dropped: 1 }
}

test "an old frame that's sent again isn't shown again" {
  var studio = ready_studio(1, 2)
  _ = studio.scan()
  studio.send(0, 1, blue)
  _ = studio.scan()
  expect studio.send(0, 0, red) fails :frame_too_old
  expect studio.scan().program == [blue, blue]
  expect studio.counts(0) == Counts { begun: 2, shown: 2, repeated: 1 }
}

test "a camera whose numbers wrap around is refused before a dropout can join two frames" {
  var studio = ready_studio(1, 2)
  studio.send(0, 1, green)

  // Its numbers go 0, 1, 0, 1, 0, and the signal is lost from one 0 to the next.
  expect studio.receive_line(0, 0, 0, line_of([blue])) fails :frame_too_old
  expect studio.receive_line(0, 0, 1, line_of([white])) fails :frame_too_old
  expect studio.scan().program == [green, green]
}

test "a camera that starts counting again can carry on from the next frame number" {
  var studio = ready_studio(1, 2)
  studio.send(0, 500, green)
  expect studio.send(0, 0, blue) fails :frame_too_old
  studio.send(0, studio.next_frame_number(0), blue)
  expect studio.scan().program == [blue, blue]
}
