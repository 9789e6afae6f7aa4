// A frame store, which lets a camera run on its own clock.
//
// It has three buffers: the frame that's arriving, the newest whole one, and the one on show. The
// camera only writes to the first and the mixer only reads the last. They trade places, with no
// copying, when the camera finishes a frame and when the mixer starts one.
import ./picture { Picture, Shape }
import ./progress { Progress }

// What has become of one camera's frames.
pub data Counts {
  begun: Size = 0,     // Frames of which any line has arrived.
  shown: Size = 0,     // Frames that reached the mixer, whether or not the camera was on air.
  dropped: Size = 0,   // Frames that never will, since they were overtaken or never finished.
  repeated: Size = 0,  // Pictures for which the mixer had to use the last frame again.
}

// The top of a frame, which is the first `rows` lines of the picture.
pub data Top { picture: read Picture, rows: Size }

// A line as the camera sent it, with its frame's number and the time that it arrived.
pub spec data SentLine { number: Int, row: Int, bytes: [u8], time: Int }

// A place in the list of all the lines that a camera has sent.
spec data Place { index: Int }

type Frame {
  picture: Picture,
  began_at: Size = 0,
  top_line: ProofOnly<Place> = proof_only(Place { index: 0 }),
}

pub type FrameStore {
  pub readonly shape: Shape,
  pub readonly counts: Counts = Counts {},
  arriving: Frame,
  waiting: Frame,
  showing: Frame,

  // The frame that the camera last sent a line of. If that's never finished, it's counted as
  // dropped when the next one begins.
  pub readonly number: Int? = none,
  progress: Progress,

  has_waiting: Bool = false,
  pub readonly has_picture: Bool = false,
  is_repeat: Bool = false,  // Whether the mixer has had to use the picture on show again.

  // Every line that the camera has sent, for the claims to compare the buffers with.
  pub readonly sent: ProofOnly<List<SentLine>> = proof_only([]),
}
  claim @arriving.picture.shape == @shape and @waiting.picture.shape == @shape
  claim @showing.picture.shape == @shape
  claim if @number is none { @progress.stage == :between_frames }
  claim @progress.height() == @shape.height
  claim if @number is some(latest) {
    @sent.size > 0
      and @sent[@sent.size - 1].number == latest
      and every line in @sent { line.number <= latest }
  } else {
    @sent.size == 0
  }

  claim if @number is some(number) and @progress.stage is :intact(rows) {
    0 < rows < @shape.height
      and @arriving.top_line.index + rows == @sent.size
      and @arriving.holds(@sent, rows)
      and @sent[@arriving.top_line.index].number == number
  }

  // No picture has parts of two frames.
  claim if @has_waiting { @waiting.holds(@sent, @shape.height) }
  claim if @has_picture { @showing.holds(@sent, @shape.height) }
  claim if not @has_picture { @showing.picture.is_black() }

  // The pictures never go back to an earlier frame.
  claim if @has_waiting and @has_picture { @showing.number(@sent) < @waiting.number(@sent) }
  claim if @number is some(latest) and @progress.stage != :between_frames {
    (if @has_waiting { @waiting.number(@sent) < latest })
      and (if @has_picture { @showing.number(@sent) < latest })
  }

  // Every frame is accounted for, once.
  claim @counts.begun == @counts.shown + @counts.dropped + Int(@has_waiting) + Int(@is_partway())
  claim @counts.begun == frames_in(@sent)

  // Nothing brings back a frame that's been lost.
  claim every pub method {
    every number: Int {
      if (old self).has_lost(number) { @has_lost(number) }
    }
  }

pub fn FrameStore.new(shape: Shape) -> FrameStore {
  claim result.shape == shape and result.counts == Counts {} and not result.has_picture
  claim result.began_by(0) and result.sent.size == 0 and not result.has_waiting
  claim every number: Int {
    every row in 0..shape.height { not result.has_received(number, row) }
  }

  blank = Frame { picture: Picture.new(shape) }
  progress = Progress.new(shape.height)
  FrameStore { shape, arriving: blank, waiting: blank, showing: blank, progress }
}

// Whether this is the camera's latest frame, and this line of it has already arrived.
pub fn FrameStore.has_received(self, number: Int, row: Size) -> Bool {
  require row < @shape.height

  @number == number and @progress.has(row)
}

// Whether a later frame than this one has begun.
pub fn FrameStore.has_passed(self, number: Int) -> Bool {
  claim result == any line in @sent { line.number > number }

  @number is some(latest) and latest > number
}

// Returns what has arrived of the frame with this number, if that frame can still be finished.
pub fn FrameStore.unfinished_top(self, number: Int) -> Top? {
  if @number == number and @progress.stage is :intact(rows) {
    Top { picture: @arriving.picture, rows }
  } else {
    none
  }
}

// Takes one line of the camera's frame with this number, at the time `now`.
pub fn FrameStore.receive(edit self, number: Int, row: Size, line: [u8], now: Size) {
  require row < @shape.height, line.size == @shape.line_size()
  proved require not @has_passed(number)
  claim @has_taken(SentLine { number, row, bytes: line, time: now }, before: old self)
  claim if (old self).began_by(now) { @began_by(now) }

  // The store knows just which lines of the latest frame it has had, even after a gap.
  claim every frame: Int {
    every line_row in 0..@shape.height {
      @has_received(frame, line_row)
        == (frame == number and (line_row == row or (old self).has_received(frame, line_row)))
    }
  }

  if @number != number {
    if @is_partway() { @counts.dropped += 1 }
    @counts.begun += 1
    @number = number
    @progress.begin_frame()
    @arriving.began_at = now
    @arriving.top_line = proof_only(Place { index: @sent.size })
  }

  @sent = proof_only(@sent + [SentLine { number, row, bytes: line, time: now }])

  // If a line has been lost, the buffer still has an older frame's line in its place.
  is_in_turn = @progress.add(row)
  if not is_in_turn { return }

  @arriving.picture.set_line(row, line)
  if @progress.stage == :between_frames {
    if @has_waiting { @counts.dropped += 1 }
    swap(edit @arriving, edit @waiting)
    @has_waiting = true
  }
}

// Notes that a line of the latest frame has come twice. The camera may have restarted, and then the
// lines that are still to come would be from another frame.
pub fn FrameStore.note_duplicate(edit self) {
  claim @has_noted_duplicate(old self)

  @progress.spoil()
}

// Puts the newest whole frame on show. If there's no new one, the last is repeated.
pub fn FrameStore.advance(edit self) {
  claim @is_advanced(old self)

  @is_repeat = not @has_waiting
  if @has_waiting {
    swap(edit @waiting, edit @showing)
    @has_waiting = false
    @has_picture = true
    @counts.shown += 1
  } else if @has_picture {
    @counts.repeated += 1
  }
}

// Returns a line of the picture on show, which is black until a whole frame has arrived.
pub fn FrameStore.line(self, row: Size) -> [u8] {
  require row < @shape.height
  claim result.size == @shape.line_size()
  claim if @has_picture {
    result == @frame_on_show()[row].bytes
  } else {
    every byte in result { byte == 0 }
  }

  @showing.picture.line(row)
}

// Returns when the picture on show began to arrive, unless it's a repeat or there isn't one.
pub fn FrameStore.fresh_since(self) -> Size? {
  claim if result is some(time) { @has_picture and time == @frame_on_show()[0].time }

  if @has_picture and not @is_repeat { @showing.began_at } else { none }
}

fn FrameStore.is_partway(self) -> Bool { @progress.stage != :between_frames }

// The rule for the arrival of a line, given the store as it was before.
pub spec fn FrameStore.has_taken(self, line: SentLine, before: FrameStore) -> Bool {
  is_new = not (before.number is some(number) and number == line.number)
  is_next = if is_new {
    line.row == 0
  } else {
    before.progress.stage is :intact(rows) and line.row == rows
  }

  is_finished = is_next and line.row == @shape.height - 1
  was_finished = not is_new and not before.is_partway()
  @shape == before.shape
    and @sent == before.sent + [line]
    and (@number is some(latest) and latest == line.number)
    and match @progress.stage {
      :intact(arrived) => is_next and not is_finished and arrived == line.row + 1
      :spoiled => not is_next and not was_finished
      :between_frames => is_finished or was_finished
    }
    // The camera can't disturb the picture on show.
    and identical(@showing, before.showing)
    and @has_picture == before.has_picture
    and @counts.shown == before.counts.shown
    and @counts.repeated == before.counts.repeated
    // A frame is begun when its number changes, and is only dropped when a later one replaces it.
    and @counts.begun == before.counts.begun + Int(is_new)
    and @counts.dropped
      == before.counts.dropped
        + Int(is_new and before.is_partway())
        + Int(is_finished and before.has_waiting)
    // The frame that waits for the mixer is the last one that was finished.
    and @has_waiting == (before.has_waiting or is_finished)
    and if is_finished {
      @waiting.top_line.index == @sent.size - @shape.height
    } else {
      identical(@waiting, before.waiting)
    }
}

// The rule for a line that comes twice, given the store as it was before. An unfinished frame is
// lost, and that's all that changes.
pub spec fn FrameStore.has_noted_duplicate(self, before: FrameStore) -> Bool {
  latest = before.number else return identical(self, before)
  if not before.is_partway() { return identical(self, before) }
  @has_lost(latest)
    and identical(self, FrameStore { ..before, progress: @progress })
    and @progress.stage == :spoiled
    and every row in 0..@shape.height {
      @has_received(latest, row) == before.has_received(latest, row)
    }
}

// Whether the frame with this number isn't on show, isn't waiting to be, and can't be finished.
spec fn FrameStore.has_lost(self, number: Int) -> Bool {
  @number is some(latest)
    and (number < latest or (number == latest and @progress.stage == :spoiled))
    and not (@has_waiting and @waiting.number(@sent) == number)
    and not (@has_picture and @showing.number(@sent) == number)
}

// The rule for the start of a picture, given the store as it was before.
pub spec fn FrameStore.is_advanced(self, before: FrameStore) -> Bool {
  is_new = before.has_waiting
  identical(@showing, if is_new { before.waiting } else { before.showing })
    and @has_picture == (before.has_picture or is_new)
    and not @has_waiting
    and (@fresh_since() is not none) == is_new
    and @counts.shown == before.counts.shown + Int(is_new)
    and @counts.repeated == before.counts.repeated + Int(before.has_picture and not is_new)
    and @counts.begun == before.counts.begun
    and @counts.dropped == before.counts.dropped
    and @shape == before.shape
    and @sent == before.sent
    and @number == before.number
    and identical(@progress, before.progress)
}

// The lines that the picture on show was made from, which the camera sent one after another.
pub spec fn FrameStore.frame_on_show(self) -> [SentLine] {
  claim if @has_picture { is_one_frame(result, @shape) }

  if not @has_picture { return [] }
  @sent[@showing.top_line.index..@showing.top_line.index + @shape.height]
}

// The whole frame that the next picture will put on show, if there's a new one.
pub spec fn FrameStore.waiting_picture(self) -> Picture? {
  if @has_waiting { @waiting.picture } else { none }
}

// Whether these are all the lines of one frame, from the top down.
pub spec fn is_one_frame(lines: [SentLine], shape: Shape) -> Bool {
  lines.size == shape.height
    and every row, line in lines { line.row == row and line.number == lines[0].number }
}

// How many different frames these lines are from, in whatever order they came.
spec fn frames_in(lines: [SentLine]) -> Int {
  last = lines.last() else return 0
  earlier = lines[..lines.size - 1]
  frames_in(earlier) + Int(every line in earlier { line.number != last.number })
}

// Whether the top `rows` lines of the buffer are, byte for byte, the top of one frame that was
// sent.
spec fn Frame.holds(self, sent: [SentLine], rows: Int) -> Bool {
  top = @top_line.index
  0 <= top
    and 1 <= rows <= @picture.shape.height
    and top + rows <= sent.size
    and sent[top].time == @began_at
    and every row in 0..rows {
      sent[top + row].number == sent[top].number
        and sent[top + row].row == row
        and sent[top + row].bytes == @picture.line(row)
    }
}

// The number that the camera gave the frame in this buffer.
spec fn Frame.number(self, sent: [SentLine]) -> Int {
  if 0 <= @top_line.index < sent.size { sent[@top_line.index].number } else { 0 }
}

// Whether none of the store's frames began after this time.
pub spec fn FrameStore.began_by(self, time: Int) -> Bool {
  @arriving.began_at <= time and @waiting.began_at <= time and @showing.began_at <= time
}

pub spec fn FrameStore.uses_counted(self) -> Int { @counts.shown + @counts.repeated }
