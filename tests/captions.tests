// Tests the captions that the studio puts out against a plain layout, read straight from the font.
import random
import ../src/plain { line_of, plain_blend }
import ../studio { Band, Setup, Shape, Studio }

const font_drawing: [u8] = embed "../src/font.txt"
const font_lines: List<List<u8>> = font_drawing.split('\n').map(line => copy line)

// The color of one pixel of a caption over black, whose dots are `dot` pixels wide.
fn plain_pixel(shape: Shape, dot: Int, style: Band, lines: [Text], x: Int, y: Int) -> u16 {
  bottom = (shape.height - shape.height / 16) / dot
  down = y / dot - (bottom - 10 * lines.size)
  if down < -3 or y / dot >= bottom { return 0 }
  band = if style == :solid { u16(0x0008) } else { plain_blend(0, 0x0008, 16) }
  if down < 0 { return band }

  text = lines[down / 10]
  across = x / dot - (shape.width / dot - 6 * text.size + 1) / 2
  if across < 0 or across >= 6 * text.size or across % 6 == 5 or down % 10 == 9 { return band }
  glyph = Int(text[across / 6]) - 32
  if font_lines[glyph / 16 * 10 + 1 + down % 10][glyph % 16 * 6 + across % 6] == '#' {
    0xffff
  } else {
    band
  }
}

fn any_text(edit rng: random.Rng, size: Size) -> Text {
  var text = ""
  for _ in 0..size { text.push_char(Char(u8(32 + rng.below(95)))) }
  text
}

test "text of any length is drawn where the plain layout puts it, at each size of letter" {
  (width, height, dot) =
    each((43, 60, 1), (160, 120, 1), (319, 241, 1), (321, 247, 2), (650, 239, 1), (485, 362, 3))
  count = each(1..=5)
  band = each(Band.all)
  var rng = random.new(width + count)
  shape = Shape { width, height }
  columns = width / dot / 6
  lines = List.filled_by(count, _ => any_text(edit rng, rng.below(columns + 1)))
  var mixer = Studio.new(Setup { shape, cameras: 0, samples_per_frame: 0 })
  mixer.load_caption(lines.map(line => line[..]))
  mixer.press(:caption(:on_air))
  mixer.press(:band(band))

  var program = List.filled(2 * width, u8(0)), preview = copy program, sound = List<i16>()
  for y in 0..height {
    mixer.scan_line([], edit program, edit preview, edit sound)
    expect program
      == line_of(List.filled_by(width, x => plain_pixel(shape, dot, band, lines, x, y)))
    expect preview == program
  }
}
