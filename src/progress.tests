type Row = Int where 0 <= it < 3
type Event = begin_frame | add(Row) | spoil

test "it knows just the lines that have come since the frame began" (events: List<Event>) {
  var progress = Progress.new(3), rows = Set<Int>()
  progress.begin_frame()
  for event in events {
    match event {
      :begin_frame => {
        progress.begin_frame()
        rows.clear()
      }
      :add(row) => {
        _ = progress.add(row)
        rows.add(row)
      }
      :spoil => progress.spoil()
    }

    for row in 0..3 { expect progress.has(row) == rows.has(row) }
  }
}
