fn DelayLine.played(edit self, input: [i16]) -> List<i16> {
  var output = List.filled(input.size, i16(-1))
  @play(input, edit output)
  output
}

test "sound comes out late and unchanged, however it's divided" (blocks: List<List<i16>>, n: u8) {
  delay = Int(n % 8)
  var line = DelayLine.new(delay, 7, 3), output = List<i16>()
  for block in blocks {
    line.set_delay(delay)
    output.append(line.played(block))
  }

  input = blocks.flatten()
  expect output == (List.filled(delay, i16(0)) + input)[..input.size]
}

test "a new delay is faded in" {
  var line = DelayLine.new(0, 8, 3)
  expect line.played([400, 400]) == [400, 400]

  line.set_delay(8)
  expect line.played([400, 400, 400, 400, 1, 2, 3, 4, 5]) == [300, 200, 100, 0, 0, 0, 400, 400, 400]
}

test "a second change fades from the delay that the first one chose" {
  var line = DelayLine.new(0, 8, 3)
  line.set_delay(4)
  expect line.played([0, 0, 0, 0, 400, 400, 400, 400]) == List.filled(8, i16(0))

  line.set_delay(8)
  expect line.played([800, 800, 800, 800]) == [300, 200, 100, 0]
}

test "asking for the same delay doesn't start a fade, or start one again" {
  var line = DelayLine.new(0, 8, 3)
  line.set_delay(8)
  for expected in [i16(300), 200, 100, 0, 0, 0] {
    expect line.played([400]) == [expected]
    line.set_delay(8)
  }
}

test "a fade between the loudest samples doesn't overflow" {
  var line = DelayLine.new(0, 1, 1)
  _ = line.played([-32_768])
  line.set_delay(1)
  expect line.played([32_767, 0]) == [-1, 32_767]
}
