import ./plain { line_of, plain_blend }

test rgb {
  255, 0, 0     => 0xf800
  0, 255, 0     => 0x07e0
  0, 0, 255     => 0x001f
  255, 255, 255 => white
}

test "every pixel survives a trip through 8-bit channels" {
  for pixel in 0..=0xffff {
    [red, green, blue] = to_rgb(u16(pixel))
    expect rgb(red, green, blue) == pixel
  }

  expect to_rgb(white) == [255, 255, 255]
}

test "a dissolve matches the plain blend at any width" (pairs: List<(u16, u16)>, weight: Weight) {
  var out = List.filled(2 * pairs.size, u8(0xaa))
  dissolve(line_of(pairs.map(pair => pair.0)), line_of(pairs.map(pair => pair.1)), weight, edit out)
  expect out == line_of(pairs.map(((from, to)) => plain_blend(from, to, weight)))
}

test "a dissolve starts and ends on the pictures themselves" (from: u64, to: u64) {
  expect blend_word(from, to, 0) == from and blend_word(from, to, full_weight) == to
}
