// A camera that restarts, goes back and skips at random, against a plain log of all that it sent.
import random
import ../src/plain { line_of }
import ../studio { Counts, Pixel }
import ./rig { empty_studio, scan }

const height = 4

data Line { frame: Int, row: Size, color: Pixel }

// Returns the lines that came with this number before any came with a higher one, repeats included.
fn lines_in_time(log: [Line], frame: Int) -> List<Line> {
  end = log.find_where(line => line.frame > frame) else log.size
  log[..end].filter(line => line.frame == frame)
}

// A frame is whole if its lines came from the top down, each just once until it was finished.
fn whole_frame(log: [Line], frame: Int) -> List<Pixel>? {
  lines = lines_in_time(log, frame)
  first = lines.first_items(height)
  if first.map(line => line.row) == [0, 1, 2, 3] { first.map(line => line.color) } else { none }
}

fn frames_begun(log: [Line]) -> List<Int> {
  Set.of(log.map(line => line.frame)).keys().filter(frame => lines_in_time(log, frame).size > 0)
}

test "whatever a camera sends again, a picture is the newest frame whose lines each came once" (
  seed: u32,
) {
  var rng = random.new(Int(seed)), mixer = empty_studio(1, height)
  var log = List<Line>(), position = 0, shown = List<Int>()
  for _ in 0..150 {
    // It may go back by up to two frames, or skip a line.
    if rng.below(10) == 0 { position += rng.between(-2 * height, 1) }
    if rng.below(10) == 0 { position -= 1 }

    // With so few colors, a line that comes again is often the same as before.
    line = Line {
      frame: position.floor_div(height),
      row: position.floor_mod(height),
      color: u16(1 + rng.below(3)),
    }

    if log.any(earlier => earlier.frame > line.frame) {
      expect mixer.receive_line(0, line.frame, line.row, line_of([line.color])) fails :frame_too_old
    } else if log.any(earlier => earlier.frame == line.frame and earlier.row == line.row) {
      expect mixer.receive_line(0, line.frame, line.row, line_of([
        line.color,
      ])) fails :line_sent_twice
    } else {
      mixer.receive_line(0, line.frame, line.row, line_of([line.color]))
    }

    log.push(line)
    position += 1
    if rng.below(height) > 0 { continue }

    begun = frames_begun(log)
    newest = begun.last_where(frame => whole_frame(log, frame) is not none)
    program = scan(edit mixer).program
    if newest is some(frame) {
      shown.push(frame)
      expect program == whole_frame(log, frame)
    } else {
      expect program == [0, 0, 0, 0]
    }

    expect mixer.counts(0) == Counts {
      begun: begun.size,
      shown: Set.of(shown).size,
      dropped: begun.count(frame => not shown.has(frame) and frame != begun.last()),
      repeated: shown.size - Set.of(shown).size,
    }
  }
}
