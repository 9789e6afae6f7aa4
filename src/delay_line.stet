// Delays sound by a number of samples that can change as it plays.

pub type FadeSize = Int where 0 <= it <= 0xffff_ffff

pub type DelayLine {
  // The latest samples, with the last of them at `newest`.
  ring: List<i16>,
  newest: Size = 0,
  pub readonly delay: Size,

  // A jump to a new delay would click, so the sound fades across from the old one.
  pub readonly old_delay: Size,
  pub readonly fade_size: FadeSize,
  pub readonly fade_left: FadeSize = 0,
}
  where newest < ring.size
    and delay < ring.size
    and old_delay < ring.size
    and fade_left <= fade_size

// Returns a line that's full of silence.
pub fn DelayLine.new(delay: Size, max_delay: Size, fade_size: FadeSize) -> DelayLine {
  require delay <= max_delay < 1 << 40
  claim result.max_delay() == max_delay and result.delay == delay and result.fade_left == 0
  claim result.fade_size == fade_size and every age in 0..=max_delay { result.past(age) == 0 }

  DelayLine { ring: List.filled(max_delay + 1, i16(0)), delay, old_delay: delay, fade_size }
}

pub fn DelayLine.max_delay(self) -> Size { @ring.size - 1 }

pub fn DelayLine.set_delay(edit self, delay: Size) {
  require delay <= @max_delay()
  claim @delay == delay and @is_retimed(old self)

  if delay == @delay { return }
  (@old_delay, @delay) = (@delay, delay)
  @fade_left = @fade_size
}

pub fn DelayLine.play(edit self, input: [i16], edit output: [i16]) {
  require output.size == input.size
  claim @delay == old @delay and @max_delay() == (old self).max_delay()
  claim @old_delay == old @old_delay and @fade_size == old @fade_size
  claim @fade_left == max(old @fade_left - input.size, 0)

  // Once a fade is over, each sample comes out unchanged, exactly `delay` samples after it went in.
  claim every at in old @fade_left..input.size {
    output[at] == (old self).heard(input, at - @delay)
  }

  // Until then, it's a mix of the two delays, which moves a step toward the new one each time.
  claim every at in 0..min(old @fade_left, input.size) {
    is_faded(
      output[at],
      to: (old self).heard(input, at - @delay),
      from: (old self).heard(input, at - @old_delay),
      left: old @fade_left - at,
      size: @fade_size,
    )
  }

  // The line remembers what it was given, so that also holds from one call to the next.
  claim every age in 0..=@max_delay() {
    @past(age) == (old self).heard(input, input.size - 1 - age)
  }

  for at, sample in input {
    invariant @fade_left == max(old @fade_left - at, 0)
    invariant every age in 0..@ring.size { @past(age) == (old self).heard(input, at - 1 - age) }

    @newest = if @newest + 1 < @ring.size { @newest + 1 } else { 0 }
    @ring[@newest] = sample
    output[at] = @tap(@delay)
    if @fade_left > 0 {
      output[at] = crossfade(output[at], @tap(@old_delay), @fade_left, @fade_size)
      @fade_left -= 1
    }
  }
}

inline fn DelayLine.tap(self, age: Size) -> i16 {
  require age < @ring.size

  @ring[if age <= @newest { @newest - age } else { @newest + @ring.size - age }]
}

fn crossfade(to: i16, from: i16, left: FadeSize, size: FadeSize) -> i16 {
  require left <= size
  claim is_faded(result, to, from, left, size)

  // A fade is never louder than both of the sounds that it joins.
  claim min(from, to) <= result <= max(from, to)

  i16(Int(to) + (Int(from) - Int(to)) * left / (size + 1))
}

// Whether at most the delay has been changed. A whole fade starts, from the delay that was in use,
// exactly when it has.
pub spec fn DelayLine.is_retimed(self, before: DelayLine) -> Bool {
  if @delay == before.delay { return identical(self, before) }
  @old_delay == before.delay
    and @fade_left == before.fade_size
    and @fade_size == before.fade_size
    and @ring == before.ring
    and @newest == before.newest
}

// Whether a sample is the mix of two others, to within rounding, with `left` of a fade's `size`
// samples still to go.
pub spec fn is_faded(sample: Int, to: Int, from: Int, left: Int, size: Int) -> Bool {
  opaque
  steps = size + 1
  (sample * steps - (from * left + to * (steps - left))).abs() < steps
}

// The sample that went in this many before the last one.
pub spec fn DelayLine.past(self, age: Int) -> Int {
  if age < 0 or age >= @ring.size { return 0 }
  @ring[if age <= @newest { @newest - age } else { @newest + @ring.size - age }]
}

// A sample of this input, or for a negative position, of what went in before it.
pub spec fn DelayLine.heard(self, input: [i16], at: Int) -> Int {
  if 0 <= at < input.size { input[at] } else { @past(-1 - at) }
}
