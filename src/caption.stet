// A caption: centered white letters on a navy band, at the bottom of the picture.
//
// The letters are drawn once, when the text is loaded, so keying a line costs one "or" for every
// four pixels, and one blend too if the band is see-through.
import ./font { glyph_height, glyph_width }
import ./picture { Picture, Shape, Side, is_stencil }
import ./pixels {
  blend_word, blended, color_at, lane_of, load_word, pixel_at, set_pixel, store_word,
}

// A character with the gap after it, and a line with the gap below it, in the font's dots.
const cell_width = glyph_width + 1
const cell_height = glyph_height + 1

// The band above the first line, in dots.
const padding = 3

// Four pixels of the band's navy blue. A see-through band is half that, and half the picture.
const band_color: u64 = 0x0008_0008_0008_0008
const band_weight = 16

// Whether the picture shows through the band behind the letters.
pub type Band = see_through | solid

// How many characters fit across the picture, and how many lines fit down it.
pub data CaptionRoom { columns: Size, lines: Size }

pub type CaptionError = unknown_character(Char) | too_large(CaptionRoom)

CaptionError is Shown {
  fn text(self) -> Text {
    match self {
      :unknown_character(character) => "the caption font has no character U+{Int(character).hex(4)}"
      :too_large(room) => "a caption has room for {room.lines} lines of {room.columns} characters"
    }
  }
}

pub type Caption {
  // White where there's a letter, and black elsewhere.
  pub readonly letters: Picture,

  // The band covers the rows from `top` up to `bottom`.
  top: Size = 0,
  bottom: Size = 0,
}
  claim is_stencil(@letters.bytes)

// Returns an empty caption, which has no band.
pub fn Caption.new(shape: Shape) -> Caption {
  claim result.letters.shape == shape

  Caption { letters: Picture.new(shape) }
}

// Replaces the text. If that fails, the old text stays.
pub fn Caption.load(edit self, lines: [Str]) {
  claim @letters.shape == old @letters.shape
  claim if fails { identical(self, old self) }
  claim succeeds == (is_drawable(lines) and has_room(@letters.shape, lines))

  grid = Grid.of(@letters.shape)
  room = grid.room()
  longest = longest_line(lines)
  if lines.size > room.lines or longest > room.columns { fail CaptionError.too_large(room) }

  @letters.clear()
  first = grid.height - lines.size * cell_height
  for index, line in lines {
    grid.draw_line(edit @letters, without_return(line), first + index * cell_height)
  }

  @bottom = grid.height * grid.dot
  @top = if lines.is_empty() { @bottom } else { (first - padding) * grid.dot }
}

// Returns how many characters the longest line takes, or fails at the first that can't be drawn.
fn longest_line(lines: [Str]) -> Size {
  claim succeeds == is_drawable(lines)
  claim if succeeds {
    (every line in lines { words_of(line).char_count() <= result })
      and (result == 0 or any line in lines { words_of(line).char_count() == result })
  }

  var longest = 0
  for line in lines {
    words = without_return(line)
    if first_unknown(words) is some(character) { fail CaptionError.unknown_character(character) }
    longest = max(longest, words.char_count())
  }

  longest
}

// A line that's pasted may end with a carriage return, which isn't part of its words. Keeping the
// trimmed lines would need memory, so each is trimmed once to be checked, and once to be drawn.
fn without_return(line: Str) -> Str {
  claim result == words_of(line)

  line.trim_suffix("\r")
}

fn first_unknown(line: Str) -> Char? {
  claim (result is none) == every character in line.chars { has_glyph(character) }

  for character in line.chars {
    invariant (every each in line.chars { has_glyph(each) })
      == every each in _rest.chars { has_glyph(each) }

    if font.glyph_for(character) is none { return character }
  }

  none
}

// Puts the caption over one line of a picture.
pub fn Caption.key(self, band: Band, row: Size, edit line: [u8]) {
  require row < @letters.shape.height, line.size == @letters.shape.line_size()
  claim every x in 0..@letters.shape.width {
    color_at(line, x) == @keyed(band, color_at(old line, x), x, row)
  }

  if @top <= row < @bottom { key_band(band, @letters.line(row), edit line) }
}

// Whether the band hides this whole row of the picture.
pub fn Caption.band_hides(self, band: Band, row: Size) -> Bool {
  claim result == (band == :solid and @has_band(row))

  band == :solid and @top <= row < @bottom
}

// Whether a letter hides this pixel of the picture.
pub fn Caption.letter_hides(self, x: Size, row: Size) -> Bool {
  require row < @letters.shape.height, x < @letters.shape.width
  claim result == @has_letter(x, row)

  @top <= row < @bottom and pixel_at(@letters.line(row), x) != pixels.black
}

// The choice of band is passed all the way down to `key_word` for speed. When `Caption.key` chose
// between a function for each band, `Studio.scan_line` was no longer inlined, and the benchmark
// took 2 to 5% more instructions.
simd fn key_band(band: Band, letters: [u8], edit line: [u8]) {
  require letters.size == line.size
  proved require is_stencil(letters)
  claim is_keyed(band, line, old line, letters, line.size / 2)

  words = line.size / 8
  for word in 0..words {
    x = 4 * word
    store_word(edit line, x, key_word(band, load_word(line, x), load_word(letters, x)))
  }

  for x in 4 * words..line.size / 2 {
    // The line is keyed in place, so the pixels that are still to do have to be as they were.
    invariant is_keyed(band, line, old line, letters, x)

    set_pixel(edit line, x, key_pixel(band, pixel_at(line, x), pixel_at(letters, x)))
  }
}

inline fn key_word(band: Band, behind: u64, letters: u64) -> u64 {
  claim every lane in 0..4 {
    if lane_of(letters, lane) is 0 | 0xffff {
      lane_of(result, lane) == in_band(band, lane_of(behind, lane), lane_of(letters, lane))
    }
  }

  shade = if band == :solid { band_color } else { blend_word(behind, band_color, band_weight) }
  prove every lane in 0..4 {
    lane_of(band_color, lane) == 8
      and (if lane_of(letters, lane) == 0 {
        lane_of(shade | letters, lane) == lane_of(shade, lane)
      })
      and (if lane_of(letters, lane) == 0xffff { lane_of(shade | letters, lane) == 0xffff })
  } by bits

  shade | letters
}

inline fn key_pixel(band: Band, behind: u16, letter: u16) -> u16 {
  claim if letter is 0 | 0xffff { result == in_band(band, behind, letter) }

  u16.wrap(key_word(band, behind, letter))
}

// The part of the picture that a caption may use, measured in the font's dots. Each of those is a
// square, `dot` pixels wide.
type Grid { dot: Side, width: Size, height: Size } where width <= 0xffff and height <= 0xffff

// The letters grow with the picture, and the band stops a little above its bottom edge.
fn Grid.of(shape: Shape) -> Grid {
  claim result.fits(shape)

  dot = max(min(shape.width / 160, shape.height / 120), 1)
  Grid { dot, width: shape.width / dot, height: (shape.height - shape.height / 16) / dot }
}

fn Grid.room(self) -> CaptionRoom {
  CaptionRoom { columns: @width / cell_width, lines: max(@height - padding, 0) / cell_height }
}

fn Grid.draw_line(self, edit letters: Picture, text: Str, top: Size) {
  require @fits(letters.shape), top + cell_height <= @height
  proved require text.char_count() * cell_width <= @width
  claim letters.shape == old letters.shape
  claim if is_stencil(old letters.bytes) { is_stencil(letters.bytes) }

  count = text.char_count()
  left = (@width - count * cell_width + 1) / 2
  var rest = text
  for index in 0..count {
    character = rest.next_char() else panic("the characters were just counted")
    glyph = font.glyph_for(character) else panic("the text was checked as it was loaded")
    for y in 0..glyph_height {
      for x in 0..glyph_width {
        if font.has_dot(glyph, x, y) {
          letters.fill_square(
            (left + index * cell_width + x) * @dot,
            (top + y) * @dot,
            @dot,
            pixels.white,
          )
        }
      }
    }
  }
}

fn Grid.fits(self, shape: Shape) -> Bool {
  @width * @dot <= shape.width and @height * @dot <= shape.height
}

// What a pixel becomes when the caption is put over it.
pub spec fn Caption.keyed(self, band: Band, behind: Int, x: Int, row: Int) -> Int {
  if @has_letter(x, row) { return 0xffff }
  if not @has_band(row) { return behind }
  if band == :solid { 0x0008 } else { blended(behind, 0x0008, 16) }
}

pub spec fn Caption.has_band(self, row: Int) -> Bool { @top <= row < @bottom }

pub spec fn Caption.has_letter(self, x: Int, row: Int) -> Bool {
  @top <= row < @bottom and row < @letters.shape.height and color_at(@letters.line(row), x) != 0
}

spec fn in_band(band: Band, behind: Int, letter: Int) -> Int {
  if letter != 0 { return 0xffff }
  if band == :solid { 0x0008 } else { blended(behind, 0x0008, 16) }
}

// Whether just the first `done` pixels of a line in the band have been keyed.
spec fn is_keyed(band: Band, line: [u8], before: [u8], letters: [u8], done: Int) -> Bool {
  every x in 0..line.size / 2 {
    color_at(line, x)
      == if x < done {
        in_band(band, color_at(before, x), color_at(letters, x))
      } else {
        color_at(before, x)
      }
  }
}

// Whether the font can draw all of these lines, which may be typed or pasted.
pub spec fn is_drawable(lines: [Str]) -> Bool {
  every line in lines {
    every character in words_of(line).chars { has_glyph(character) }
  }
}

spec fn has_glyph(character: Char) -> Bool {
  ' ' <= character <= '~'
    or Int(character) is 0xa0 | 0x2013 | 0x2014 | 0x2018 | 0x2019 | 0x201c | 0x201d
}

spec fn words_of(line: Str) -> Str {
  if line.size > 0 and line[line.size - 1] == '\r' { line[..line.size - 1] } else { line }
}

// A character takes 6 by 10 dots, and the band 3 more above, clear of the picture's last sixteenth.
// A dot is a pixel wide for each whole time that 160 by 120 fits in the picture, and at least one.
pub spec fn has_room(shape: Shape, lines: [Str]) -> Bool {
  dot = max(min(shape.width / 160, shape.height / 120), 1)
  (lines.size == 0 or (10 * lines.size + 3) * dot <= shape.height - shape.height / 16)
    and every line in lines { 6 * words_of(line).char_count() * dot <= shape.width }
}
