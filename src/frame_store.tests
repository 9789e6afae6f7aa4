const shape = Shape { width: 1, height: 3 }

// Each line holds its frame's number and its row.
fn FrameStore.send(edit self, number: u8, rows: [u8]) {
  for row in rows { @receive(number, row, [number, row], 0) }
}

fn FrameStore.shows(self, number: u8) -> Bool {
  @showing.picture.bytes == [number, 0, number, 1, number, 2]
}

test "nothing is shown, or repeated, until a whole frame has arrived" {
  var store = FrameStore.new(shape)
  store.send(1, [0, 1])
  store.advance()
  expect not store.has_picture and store.line(0) == [0, 0]

  store.send(1, [2])
  store.advance()
  expect store.shows(1) and store.counts == Counts { begun: 1, shown: 1 }
}

test "a slow camera's frame is repeated" {
  var store = FrameStore.new(shape)
  store.send(1, [0, 1, 2])
  store.advance()
  store.send(2, [0, 1])
  store.advance()
  expect store.shows(1) and store.counts == Counts { begun: 2, shown: 1, repeated: 1 }
}

test "a fast camera's older frame is dropped, and the one on show is left alone" {
  var store = FrameStore.new(shape)
  store.send(1, [0, 1, 2])
  store.advance()
  for number in [u8(2), 3, 4] { store.send(number, [0, 1, 2]) }
  expect store.shows(1)

  store.advance()
  expect store.shows(4) and store.counts == Counts { begun: 4, shown: 2, dropped: 2 }
}

test "the top of one frame isn't joined to the bottom of the next" {
  var store = FrameStore.new(shape)
  store.send(1, [0])
  store.send(2, [1, 2])
  store.advance()
  expect not store.has_picture

  store.send(3, [0, 1, 2])
  store.advance()
  expect store.shows(3) and store.counts == Counts { begun: 3, shown: 1, dropped: 2 }
}

test "a frame with a missing line is dropped" {
  var store = FrameStore.new(shape)
  store.send(1, [0, 2])
  store.send(2, [0])
  store.advance()
  expect not store.has_picture and store.counts == Counts { begun: 2, dropped: 1 }
}

type Event = next_line | lose_line | advance

test "whatever is lost, the newest whole frame is on show" (events: List<Event>) {
  var store = FrameStore.new(shape), sent = 0, is_intact = true
  var whole = List<u8>(), on_show: u8? = none, expected = Counts {}
  for event in events.first_items(700) {
    if event == :advance {
      store.advance()
      if whole.last() != on_show {
        expected.shown += 1
      } else if on_show is not none {
        expected.repeated += 1
      }

      on_show = whole.last()
    } else {
      (number, row) = (u8(sent / 3), u8(sent % 3))
      if event == :next_line { store.send(number, [row]) }
      is_intact = (row == 0 or is_intact) and event == :next_line
      if row == 2 and is_intact { whole.push(number) }
      sent += 1
    }

    expect if on_show is some(number) { store.shows(number) } else { not store.has_picture }
    expect store.counts.shown == expected.shown and store.counts.repeated == expected.repeated
  }
}
