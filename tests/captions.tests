// A caption's words: where and when they're shown, how they're laid out, and which are accepted.
import random
import ../src/plain { line_of, plain_blend }
import ../studio { Band, CaptionError, CaptionMode, CaptionRoom, Setup, Shape, Side, Studio }
import ./rig {
  empty_studio, flat, lamps, levels, ready_studio, red, scan, scan_rows, send, show_caption, white,
}

test "a cued caption is on the preview, and one that's on air is on both" {
  var mixer = ready_studio(6, 13)
  mixer.load_caption(["I"])
  for (mode, on_program, on_preview) in [
    (CaptionMode.cued, 0, 11),
    (:on_air, 11, 11),
    (:off, 0, 0),
  ] {
    mixer.press(:caption(mode))
    pictures = scan(edit mixer)
    expect pictures.program.count(pixel => pixel == white) == on_program
    expect pictures.preview.count(pixel => pixel == white) == on_preview
  }
}

test "a caption that's put on air before any text is loaded shows nothing" {
  var mixer = ready_studio(6, 13)
  plain = scan(edit mixer)
  mixer.press(:caption(:on_air))
  expect scan(edit mixer) == plain
}

test "new text waits for the next picture, and refused text changes nothing" {
  var mixer = ready_studio(6, 13)
  show_caption(edit mixer, ["I"])
  whole = scan(edit mixer)
  top = scan_rows(edit mixer, 5)
  mixer.load_caption(["-"])
  expect mixer.load_caption(["too long"]) fails :too_large(_)
  expect top.program + scan_rows(edit mixer, 8).program == whole.program
  for _ in 0..3 {
    expect scan(edit mixer).program.count(pixel => pixel == white) == 5
  }
}

test "a camera that's wholly behind a letter has a dark lamp" {
  var mixer = ready_studio(7, 13)
  show_caption(edit mixer, ["I"])
  before = scan(edit mixer)

  // The diamond opens with the middle pixel, which is on the letter's stem.
  mixer.press(:auto(:wipe(:diamond), 10))
  expect scan(edit mixer) == before and lamps(mixer) == [true, false, false]
  expect scan(edit mixer) != before and lamps(mixer) == [true, true, false]
}

// The letters, against a plain layout that's read straight from the font.

const font_drawing: [u8] = embed "../src/font.txt"
const font_lines: List<List<u8>> = font_drawing.split('\n').map(line => copy line)

// The color of one pixel of a caption over black, whose dots are `dot` pixels wide.
fn plain_pixel(shape: Shape, dot: Int, style: Band, lines: [Text], x: Int, y: Int) -> u16 {
  bottom = (shape.height - shape.height / 16) / dot
  down = y / dot - (bottom - 10 * lines.size)
  if down < -3 or y / dot >= bottom { return 0 }
  band = if style == :solid { u16(0x0008) } else { plain_blend(0, 0x0008, 16) }
  if down < 0 { return band }

  text = lines[down / 10]
  across = x / dot - (shape.width / dot - 6 * text.size + 1) / 2
  if across < 0 or across >= 6 * text.size or across % 6 == 5 or down % 10 == 9 { return band }
  glyph = Int(text[across / 6]) - 32
  if font_lines[glyph / 16 * 10 + 1 + down % 10][glyph % 16 * 6 + across % 6] == '#' {
    0xffff
  } else {
    band
  }
}

fn any_text(edit rng: random.Rng, size: Size) -> Text {
  var text = ""
  for _ in 0..size { text.push_char(Char(u8(32 + rng.below(95)))) }
  text
}

test "text of any length is drawn where the plain layout puts it, at each size of letter" {
  (width, height, dot) =
    each((43, 60, 1), (160, 120, 1), (319, 241, 1), (321, 247, 2), (650, 239, 1), (485, 362, 3))
  count = each(1..=5)
  band = each(Band.all)
  var rng = random.new(width + count)
  shape = Shape { width, height }
  columns = width / dot / 6
  lines = List.filled_by(count, _ => any_text(edit rng, rng.below(columns + 1)))
  var mixer = Studio.new(Setup { shape, cameras: 0, samples_per_frame: 0 })
  mixer.load_caption(lines.map(line => line[..]))
  mixer.press(:caption(:on_air))
  mixer.press(:band(band))

  var program = List.filled(2 * width, u8(0)), preview = copy program, sound = List<i16>()
  for y in 0..height {
    mixer.scan_line([], edit program, edit preview, edit sound)
    expect program
      == line_of(List.filled_by(width, x => plain_pixel(shape, dot, band, lines, x, y)))
    expect preview == program
  }
}

// Words that are pasted from a hymnal.

fn captioned(lines: [Str], width: Side = 160, height: Side = 120) -> Studio {
  var mixer = ready_studio(width, height)
  show_caption(edit mixer, lines)
  mixer
}

test "a pasted line looks as it would if it were typed" {
  var pasted = captioned(["“O’er—‘tis–Amen”\u{a0}1\r"]), typed = captioned([`"O'er-'tis-Amen" 1`])
  expect scan(edit pasted) == scan(edit typed)
}

test "a curly apostrophe takes one character's room, and a final carriage return takes none" {
  var mixer = captioned(["’".repeat(26) + "\r"]), typed = captioned(["'".repeat(26)])
  expect mixer.load_caption(["’".repeat(27) + each("", "\r")]) fails :too_large(CaptionRoom {
    columns: 26,
    lines: 11,
  })

  expect scan(edit mixer) == scan(edit typed)
}

test "an accent or any other carriage return is refused, and the last caption stays on air" {
  var mixer = captioned(["Verse 1"])
  before = scan(edit mixer)
  (line, character) = each(("Noël", 'ë'), ("A\rmen", '\r'), ("Amen\r\r", '\r'), ("Amen\r\n", '\r'))
  expect mixer.load_caption([line]) fails :unknown_character(character)
  expect scan(edit mixer) == before
}

test "a lone carriage return is a blank line, and an accent is refused before a line's length" {
  var mixer = empty_studio(cameras: 1), expected = flat(red)
  expected[100 * 160..113 * 160].fill(levels(0, 0, 8))
  send(edit mixer, 0, 0, red)
  mixer.press(:band(:solid))
  show_caption(edit mixer, ["\r"])
  expect scan(edit mixer).program == expected

  expect mixer.load_caption(["a".repeat(27), "Noël é"]) fails :unknown_character('\u{eb}')
  expect scan(edit mixer).program == expected
}

// Each character that a hymnal may have, with what would be typed for it.
const look_alikes: List<(Char, Char)> = [
  ('\u{2018}', '\''),
  ('\u{2019}', '\''),
  ('\u{201c}', '"'),
  ('\u{201d}', '"'),
  ('\u{2013}', '-'),
  ('\u{2014}', '-'),
  ('\u{a0}', ' '),
]

// Returns a line as it would be pasted, and as it would be typed.
fn any_line(edit rng: random.Rng, size: Size) -> (Text, Text) {
  var pasted = "", typed = ""
  for _ in 0..size {
    plain = Char(u8(32 + rng.below(95)))
    pair = if rng.below(2) == 0 { (plain, plain) } else { look_alikes[rng.below(look_alikes.size)] }
    pasted.push_char(pair.0)
    typed.push_char(pair.1)
  }

  if rng.below(2) == 0 { pasted.add("\r") }
  (pasted, typed)
}

fn refusal_of(edit mixer: Studio, lines: [Str]) -> CaptionError? {
  mixer.load_caption(lines) catch refusal { return refusal }
  none
}

type Narrow = Int where 6 <= it <= 50

test "pasted words fit and look exactly as they would if they were typed" (
  width: Narrow,
  seed: u32,
) {
  var rng = random.new(Int(seed)), pasted = captioned(["?"], width, 40), typed = copy pasted
  for _ in 0..8 {
    // Three lines fit. These may be a line too many, or a character too long.
    lines = List.filled_by(rng.below(5), _ => any_line(edit rng, rng.below(width / 6 + 2)))
    expect refusal_of(edit pasted, lines.map(line => line.0[..]))
      == refusal_of(edit typed, lines.map(line => line.1[..]))
    expect scan(edit pasted) == scan(edit typed)
  }
}

test "of all the characters there are, just printable ASCII and those look-alikes are accepted" {
  var mixer = captioned([], 12, 13), accepted = List<Char>()
  for code in 0..=0x10ffff {
    character = Char.of(u32(code)) else continue
    if refusal_of(edit mixer, ["{character}."]) is some(refusal) {
      expect refusal == :unknown_character(character) and character is not ' '..='~'
    } else if character is not ' '..='~' {
      accepted.push(character)
    }
  }

  expect Set.of(accepted) == Set.of(look_alikes.map(pair => pair.0))
}
