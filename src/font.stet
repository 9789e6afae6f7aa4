// The caption font, which has the printable ASCII characters. They're drawn in font.txt, sixteen
// to a row, under a line of labels.

pub const glyph_width = 5
pub const glyph_height = 9

pub type Printable = u8 where ' ' <= it <= '~'

const drawing: [u8] = embed "font.txt"
const glyphs: [u64; 95] = read_glyphs()

// Returns the glyph that a character is drawn with, if there is one. An accented letter has none,
// since dropping its accent can change a word.
pub fn glyph_for(character: Char) -> Printable? {
  match character {
    ' '..='~' => u8(Int(character))
    '\u{2018}' | '\u{2019}' => '\''  // Curly single quotes.
    '\u{201c}' | '\u{201d}' => '"'   // Curly double quotes.
    '\u{2013}' | '\u{2014}' => '-'   // En and em dashes.
    '\u{a0}' => ' '                  // A no-break space.
    else => none
  }
}

// Whether a character has a dot at this place.
pub fn has_dot(character: Printable, x: Size, y: Size) -> Bool {
  require x < glyph_width, y < glyph_height

  (glyphs[character - ' '] >> (y * glyph_width + x)) & 1 == 1
}

// This runs when the package is built.
fn read_glyphs() -> [u64; 95] {
  lines = drawing.split('\n').list()
  var dots = [u64(0); 95]
  for index in 0..95 {
    for y in 0..glyph_height {
      for x in 0..glyph_width {
        line =
          lines.get(index / 16 * (glyph_height + 1) + 1 + y) else panic("font.txt is too short")
        dot = line.get(index % 16 * (glyph_width + 1) + x) else panic("font.txt has a short line")
        if dot == '#' { dots[index] |= u64(1) << (y * glyph_width + x) }
      }
    }
  }

  dots
}
