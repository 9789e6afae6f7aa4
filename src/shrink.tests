import random
import ./picture { Shape }
import ./plain { line_of, plain_mean }

fn store_showing(rows: [List<u16>]) -> FrameStore {
  var store = FrameStore.new(Shape { width: rows[0].size, height: rows.size })
  for row, colors in rows { store.receive(0, row, line_of(colors), 0) }
  store.advance()
  store
}

fn shrunk(store: FrameStore, n: BlockSide) -> List<List<u16>> {
  List.filled_by(store.shape.height / n, row => {
    var out = List.filled(2 * (store.shape.width / n), u8(0xaa))
    shrink_line(store, n, row, edit out)
    out.load_le16s(pixel => pixel)
  })
}

test "a half rounds up, and what's left over at the right and the bottom isn't used" {
  store = store_showing([[1, 1, 1, 0, 0xffff], [0, 0, 0, 0, 0xffff], List.filled(5, u16(0xffff))])
  expect shrunk(store, 2) == [[1, 0]]
}

test "a flat color stays as it is, and a camera with no frame gives black" {
  n = each(2..=4)
  color = u16(each(0, 1, 0x001f, 0x07e0, 0xf800, 0xffff))
  expect shrunk(store_showing(List.filled(n, List.filled(n, color))), n) == [[color]]
  expect shrunk(FrameStore.new(Shape { width: n, height: n }), n) == [[0]]
}

type Small = Int where 4 <= it <= 40

test "a shrunk frame matches the plain mean at any size" (
  width: Small,
  height: Small,
  n: BlockSide,
  seed: u32,
) {
  var rng = random.new(Int(seed))
  rows = List.filled_by(height, _ => List.filled_by(width, _ => u16(rng.below(0x10000))))
  expect shrunk(store_showing(rows), n) == List.filled_by(height / n, y => {
    List.filled_by(width / n, x => {
      plain_mean(List.filled_by(n * n, at => rows[n * y + at / n][n * x + at % n]))
    })
  })
}
