// What becomes of the lines that a camera sends: which frames are shown, and how they're counted.
import random
import ../src/plain { line_of }
import ../studio { Counts, Pixel, Studio }
import ./rig { blue, empty_studio, green, lamps, only_color, ready_studio, red, scan, send, white }

// Sends the rows from `top` up to `bottom`, and returns how many of them were refused.
fn send_rows(edit mixer: Studio, frame: Int, top: Size, bottom: Size, color: Pixel) -> Size {
  var refused = 0
  for row in top..bottom {
    mixer.receive_line(0, frame, row, line_of([color; 160])) catch _ { refused += 1 }
  }

  refused
}

fn next_color(edit mixer: Studio) -> Pixel? { only_color(scan(edit mixer).program) }

test "a camera that has sent nothing shows black, and its lamp is dark" {
  var mixer = ready_studio(1, 2, [red, blue])
  mixer.press(:program(:camera(2)))
  expect scan(edit mixer).program == [0, 0] and lamps(mixer) == [false, false, false]
}

test "drops and repeats are counted against their own camera, on air or off" {
  var mixer = ready_studio(1, 2, [red, blue])
  _ = scan(edit mixer)
  for frame in 1..=3 { send(edit mixer, 1, frame, green) }
  _ = scan(edit mixer)
  expect mixer.counts(0) == Counts { begun: 1, shown: 1, repeated: 1 }
  expect mixer.counts(1) == Counts { begun: 4, shown: 2, dropped: 2 }
  expect mixer.counts(2) == Counts {}
}

// Frame numbers.

test "each camera's next frame number follows the last one that it sent" {
  var mixer = ready_studio(1, 2, [red, blue])
  mixer.receive_line(1, 41, 1, [0, 0])
  expect List.filled_by(3, camera => mixer.next_frame_number(camera)) == [1, 42, 0]
}

test "a line that comes after the next frame has begun doesn't cost that frame too" {
  var mixer = ready_studio(1, 2)
  _ = scan(edit mixer)
  mixer.receive_line(0, 1, 0, line_of([green]))
  mixer.receive_line(0, 2, 0, line_of([white]))
  expect mixer.receive_line(0, 1, 1, line_of([green])) fails :frame_too_old
  mixer.receive_line(0, 2, 1, line_of([white]))
  expect scan(edit mixer).program == [white, white]
  expect mixer.counts(0) == Counts { begun: 3, shown: 2, dropped: 1 }
}

test "an old frame that's sent again isn't shown again" {
  var mixer = ready_studio(1, 2)
  _ = scan(edit mixer)
  send(edit mixer, 0, 1, green)
  _ = scan(edit mixer)
  expect send(edit mixer, 0, 0, red) fails :frame_too_old
  expect scan(edit mixer).program == [green, green]
  expect mixer.counts(0) == Counts { begun: 2, shown: 2, repeated: 1 }
}

test "a camera whose numbers wrap around is refused before a dropout can join two frames" {
  var mixer = ready_studio(1, 2)
  send(edit mixer, 0, 1, blue)

  // Its numbers go 0, 1, 0, 1, 0, and the signal is lost from one 0 to the next.
  expect mixer.receive_line(0, 0, 0, line_of([green])) fails :frame_too_old
  expect mixer.receive_line(0, 0, 1, line_of([white])) fails :frame_too_old
  expect scan(edit mixer).program == [blue, blue]
}

test "a camera that starts counting again can carry on from the next frame number" {
  var mixer = ready_studio(1, 2)
  send(edit mixer, 0, 500, blue)
  expect send(edit mixer, 0, 0, green) fails :frame_too_old
  send(edit mixer, 0, mixer.next_frame_number(0), green)
  expect scan(edit mixer).program == [green, green]
}

test "one stray high number freezes a camera, with its lamp lit, until the caller renumbers it" {
  var mixer = empty_studio(cameras: 1)
  send(edit mixer, 0, 0, red)
  _ = scan(edit mixer)
  mixer.receive_line(0, 1_000_000, 0, line_of([red; 160]))
  for frame in 1..=3 {
    for row in 0..120 {
      expect mixer.receive_line(0, frame, row, line_of([blue; 160])) fails :frame_too_old
    }

    expect next_color(edit mixer) == red and lamps(mixer) == [true]
  }

  expect mixer.next_frame_number(0) == 1_000_001
  send(edit mixer, 0, 1_000_001, blue)
  expect next_color(edit mixer) == blue
  expect mixer.counts(0) == Counts { begun: 3, shown: 2, dropped: 1, repeated: 3 }
}

test "numbers may be negative or skip, and a line out of turn is accepted but costs its frame" {
  var mixer = empty_studio(cameras: 1)
  send(edit mixer, 0, -2, red)
  expect next_color(edit mixer) == red and mixer.next_frame_number(0) == -1

  for (top, bottom) in [(0, 5), (6, 7), (5, 6), (7, 120)] {
    expect send_rows(edit mixer, 0, top, bottom, green) == 0
  }

  expect next_color(edit mixer) == red
  send(edit mixer, 0, 7, blue)
  expect next_color(edit mixer) == blue
  expect mixer.counts(0) == Counts { begun: 3, shown: 2, dropped: 1, repeated: 1 }
}

test "a line is refused for its camera, its row or its size before its number, and costs nothing" {
  var mixer = empty_studio(cameras: 1)
  expect send_rows(edit mixer, 5, 0, 60, red) == 0
  short = line_of([red; 159])
  expect mixer.receive_line(1, 4, 120, short) fails :no_such_camera
  expect mixer.receive_line(0, 4, 120, short) fails :no_such_row
  for (frame, row) in [(4, 59), (5, 59), (6, 0)] {
    expect mixer.receive_line(0, frame, row, short) fails :wrong_line_size
  }

  expect send_rows(edit mixer, 5, 60, 120, red) == 0
  expect next_color(edit mixer) == red and mixer.counts(0) == Counts { begun: 1, shown: 1 }
}

// Lines that come twice.

test "a line that came after a gap is refused the second time too" {
  var mixer = ready_studio(1, 3)
  for row in [0, 2] { mixer.receive_line(0, 1, row, line_of([green])) }

  // The camera's next frame has the same number by mistake, and loses its top line.
  mixer.receive_line(0, 1, 1, line_of([white]))
  expect mixer.receive_line(0, 1, 2, line_of([white])) fails :line_sent_twice
  expect scan(edit mixer).program == [red, red, red]

  send(edit mixer, 0, 2, blue)
  expect mixer.counts(0) == Counts { begun: 3, shown: 1, dropped: 1 }
}

test "a camera that restarts partway through a frame doesn't finish it" {
  var mixer = empty_studio(cameras: 1)
  for frame in 0..3 {
    send(edit mixer, 0, frame, red)
    _ = scan(edit mixer)
  }

  expect send_rows(edit mixer, 3, 0, 60, red) == 0
  for frame, (refused, color) in [(120, red), (120, red), (120, red), (60, red), (0, blue)] {
    expect send_rows(edit mixer, frame, 0, 60, blue) == min(refused, 60)
    expect send_rows(edit mixer, frame, 60, 120, blue) == max(refused - 60, 0)
    expect next_color(edit mixer) == color
  }

  expect mixer.counts(0) == Counts { begun: 5, shown: 4, dropped: 1, repeated: 4 }
}

test "a line that comes twice only costs an unfinished frame, even if its pixels are the same" {
  var mixer = empty_studio(cameras: 1)
  send(edit mixer, 0, 0, red)
  expect mixer.receive_line(0, 0, 5, line_of([red; 160])) fails :line_sent_twice
  expect next_color(edit mixer) == red

  expect send_rows(edit mixer, 1, 0, 60, green) == 0
  expect mixer.receive_line(0, 0, 119, line_of([red; 160])) fails :frame_too_old
  expect send_rows(edit mixer, 1, 60, 120, green) == 0
  expect next_color(edit mixer) == green

  expect send_rows(edit mixer, 2, 0, 60, blue) == 0
  expect mixer.receive_line(0, 2, 59, line_of([blue; 160])) fails :line_sent_twice
  expect send_rows(edit mixer, 2, 60, 120, blue) == 0
  expect next_color(edit mixer) == green
  expect mixer.counts(0) == Counts { begun: 3, shown: 2, repeated: 1 }

  send(edit mixer, 0, 3, white)
  expect next_color(edit mixer) == white
  expect mixer.counts(0) == Counts { begun: 4, shown: 3, dropped: 1, repeated: 1 }
}

// A camera that restarts, goes back and skips at random, against a plain log of all that it sent.

const height = 4

data Line { frame: Int, row: Size, color: Pixel }

// Returns the lines that came with this number before any came with a higher one, repeats included.
fn lines_in_time(log: [Line], frame: Int) -> List<Line> {
  end = log.find_where(line => line.frame > frame) else log.size
  log[..end].filter(line => line.frame == frame)
}

// A frame is whole if its lines came from the top down, each just once until it was finished.
fn whole_frame(log: [Line], frame: Int) -> List<Pixel>? {
  lines = lines_in_time(log, frame)
  first = lines.first_items(height)
  if first.map(line => line.row) == [0, 1, 2, 3] { first.map(line => line.color) } else { none }
}

fn frames_begun(log: [Line]) -> List<Int> {
  Set.of(log.map(line => line.frame)).keys().filter(frame => lines_in_time(log, frame).size > 0)
}

test "whatever a camera sends again, a picture is the newest frame whose lines each came once" (
  seed: u32,
) {
  var rng = random.new(Int(seed)), mixer = empty_studio(1, height)
  var log = List<Line>(), position = 0, shown = List<Int>()
  for _ in 0..150 {
    // It may go back by up to two frames, or skip a line.
    if rng.below(10) == 0 { position += rng.between(-2 * height, 1) }
    if rng.below(10) == 0 { position -= 1 }

    // With so few colors, a line that comes again is often the same as before.
    line = Line {
      frame: position.floor_div(height),
      row: position.floor_mod(height),
      color: u16(1 + rng.below(3)),
    }

    if log.any(earlier => earlier.frame > line.frame) {
      expect mixer.receive_line(0, line.frame, line.row, line_of([line.color])) fails :frame_too_old
    } else if log.any(earlier => earlier.frame == line.frame and earlier.row == line.row) {
      expect mixer.receive_line(0, line.frame, line.row, line_of([
        line.color,
      ])) fails :line_sent_twice
    } else {
      mixer.receive_line(0, line.frame, line.row, line_of([line.color]))
    }

    log.push(line)
    position += 1
    if rng.below(height) > 0 { continue }

    begun = frames_begun(log)
    newest = begun.last_where(frame => whole_frame(log, frame) is not none)
    program = scan(edit mixer).program
    if newest is some(frame) {
      shown.push(frame)
      expect program == whole_frame(log, frame)
    } else {
      expect program == [0, 0, 0, 0]
    }

    expect mixer.counts(0) == Counts {
      begun: begun.size,
      shown: Set.of(shown).size,
      dropped: begun.count(frame => not shown.has(frame) and frame != begun.last()),
      repeated: shown.size - Set.of(shown).size,
    }
  }
}
