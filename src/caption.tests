import ./plain { line_of, plain_blend }

// Keys the caption over black, and draws its letters as #, its band as - and the rest as a period.
fn Caption.drawing(self) -> List<Text> {
  List.filled_by(@letters.shape.height, row => {
    var line = List.filled(@letters.shape.line_size(), u8(0))
    @key(:see_through, row, edit line)
    symbols: List<Text> = line.load_le16s(pixel => match pixel {
      0 => "."
      0xffff => "#"
      else => "-"
    })

    symbols.join("")
  })
}

fn caption_of(width: Side, height: Side, lines: [Str]) -> Caption {
  var caption = Caption.new(Shape { width, height })
  caption.load(lines)
  caption
}

test "a caption is centered on a band near the bottom" {
  expect caption_of(15, 16, ["Jy"]).drawing() == [
    "...............",
    "...............",
    "---------------",
    "---------------",
    "---------------",
    "----###--------",
    "-----#---------",
    "-----#--#---#--",
    "-----#--#---#--",
    "-----#--#---#--",
    "--#--#--#---#--",
    "---##----####--",
    "------------#--",
    "---------###---",
    "---------------",
    "...............",
  ]
}

test "a second line goes below the first" {
  drawing = caption_of(6, 24, ["-", "_"]).drawing()
  expect drawing[6] == "#####-" and drawing[20] == "#####-"
  expect drawing.count(line => line == "------") == 21
}

test "the letters are twice the size in a picture of twice the size" {
  small = caption_of(160, 128, ["Amen"])
  large = caption_of(320, 256, ["Amen"])
  for y in 200..256 {
    for x in 120..200 {
      expect large.letter_hides(x, y) == small.letter_hides(x / 2, y / 2)
    }
  }

  expect large.top == 2 * small.top and large.bottom == 2 * small.bottom
}

test "every character has a glyph of its own" {
  var glyphs = Set<List<Text>>()
  for byte in 32..=126 {
    glyphs.add(caption_of(6, 13, ["{Char(u8(byte))}"]).drawing())
  }

  expect glyphs.size == 95
}

test "new text replaces the old, and no text has no band" {
  var caption = caption_of(12, 24, ["##", "##"])
  caption.load(["a"])
  expect caption.drawing() == caption_of(12, 24, ["a"]).drawing()

  caption.load([])
  expect caption.drawing() == List.filled(24, ".".repeat(12))
}

test "text that can't be drawn is refused" {
  room = CaptionRoom { columns: 2, lines: 1 }
  expect caption_of(17, 16, ["abc"]) fails :too_large(room)
  expect caption_of(17, 16, ["a", "b"]) fails :too_large(room)
  expect caption_of(17, 16, ["é"]) fails :unknown_character('é')
  expect caption_of(17, 16, ["\n"]) fails :unknown_character('\n')
  expect caption_of(1, 1, [""]) fails :too_large(CaptionRoom { columns: 0, lines: 0 })
}

test "a refusal names the character, or says how much room there is" {
  expect "{CaptionError.unknown_character('é')}" == "the caption font has no character U+00e9"
  expect "{CaptionError.too_large(CaptionRoom { columns: 26, lines: 11 })}"
    == "a caption has room for 11 lines of 26 characters"
}

test "the picture shows through the band, and not through the letters" (color: u16, extra: u8) {
  width = 12 + extra % 8
  behind = List.filled_by(width, x => color +% u16(x * 999))
  caption = caption_of(width, 13, ["W@"])
  for row in 0..13 {
    var line = line_of(behind)
    caption.key(:see_through, row, edit line)
    expect line == line_of(List.filled_by(width, x => {
      if caption.letter_hides(x, row) { 0xffff } else { plain_blend(behind[x], 0x0008, 16) }
    }))
  }
}

test "nothing shows through a solid band" (color: u16, extra: u8) {
  width = 12 + extra % 8
  caption = caption_of(width, 13, ["W@"])
  for row in 0..13 {
    var line = line_of(List.filled_by(width, x => color +% u16(x * 999)))
    caption.key(:solid, row, edit line)
    expect line == line_of(List.filled_by(width, x => if caption.letter_hides(x, row) {
      0xffff
    } else {
      0x0008
    }))
  }
}

test "a caption that just fits is drawn in full" {
  (width, height, columns, rows) = each((160, 120, 26, 11), (6, 13, 1, 1), (335, 245, 27, 11))
  full = "_".repeat(columns)
  caption = caption_of(width, height, List.filled(rows, full[..]))
  dots = caption.drawing().sum(line => line.count("#"))
  expect dots == 5 * columns * rows * if width < 320 { 1 } else { 4 }
  expect caption_of(width, height, [full + "_"]) fails :too_large(_)
  expect caption_of(width, height, List.filled(rows + 1, "_"[..])) fails :too_large(_)
}
