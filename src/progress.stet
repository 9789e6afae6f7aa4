// How far a camera has got with its latest frame, and which of that frame's lines have come.
import ./picture { Side }

pub type Stage =
  | intact(Size)    // This many lines have come, from the top down and once each.
  | spoiled         // A line has come out of turn or twice, so the frame can never be finished.
  | between_frames  // The frame is finished, or the camera hasn't begun one.

pub type Progress {
  pub readonly stage: Stage = :between_frames,

  // A spoiled frame has a mark for each line that has come. Any other has none, since its stage
  // says all that there is to know, and marking every line would slow a healthy camera down.
  marks: List<Bool>,
}
  claim if @stage is :intact(rows) { rows < @marks.size }
  claim @stage == :spoiled or every mark in @marks { not mark }

pub fn Progress.new(height: Side) -> Progress {
  claim result.height() == height and result.stage == :between_frames

  Progress { marks: List.filled(height, false) }
}

pub fn Progress.height(self) -> Size { @marks.size }

// Whether this line of the frame has come.
pub fn Progress.has(self, row: Size) -> Bool {
  proved require row < @height()

  match @stage {
    :intact(rows) => row < rows
    :spoiled => @marks[row]
    :between_frames => true
  }
}

pub fn Progress.begin_frame(edit self) {
  proved require @height() > 0
  claim @height() == (old self).height() and @stage == :intact(0)

  if @stage == :spoiled { @marks.fill(false) }
  @stage = :intact(0)
}

// Notes that a line has come, and returns whether it was the next one of an intact frame.
pub fn Progress.add(edit self, row: Size) -> Bool {
  proved require row < @height()
  claim @height() == (old self).height() and result == (old @stage == :intact(row))
  claim every other in 0..@height() { @has(other) == (other == row or (old self).has(other)) }
  claim match @stage {
    :intact(rows) => result and rows == row + 1
    :spoiled => not result and old @stage != :between_frames
    :between_frames => if result { row + 1 == @height() } else { old @stage == :between_frames }
  }

  if @stage is :intact(rows) and rows == row {
    @stage = if row + 1 < @height() { :intact(row + 1) } else { :between_frames }
    return true
  }

  @spoil()
  if @stage == :spoiled { @marks[row] = true }
  false
}

// Gives up on the frame, unless it's already finished.
pub fn Progress.spoil(edit self) {
  claim @height() == (old self).height()
  claim if old @stage is :intact(_) { @stage == :spoiled } else { identical(self, old self) }
  claim every row in 0..@height() { @has(row) == (old self).has(row) }

  :intact(rows) = @stage else return
  @marks[..rows].fill(true)
  @stage = :spoiled
}
