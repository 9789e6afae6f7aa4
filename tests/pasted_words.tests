// Words that are pasted from a hymnal, as the package's users see them.
import random
import ../studio { CaptionError, CaptionRoom, Side, Studio }
import ./rig { ready_studio, scan, show_caption }

fn captioned(lines: [Str], width: Side = 160, height: Side = 120) -> Studio {
  var mixer = ready_studio(width, height)
  show_caption(edit mixer, lines)
  mixer
}

test "a pasted line looks as it would if it were typed" {
  var pasted = captioned(["“O’er—‘tis–Amen”\u{a0}1\r"]), typed = captioned([`"O'er-'tis-Amen" 1`])
  expect scan(edit pasted) == scan(edit typed)
}

test "a curly apostrophe takes one character's room, and a final carriage return takes none" {
  var mixer = captioned(["’".repeat(26) + "\r"]), typed = captioned(["'".repeat(26)])
  expect mixer.load_caption(["’".repeat(27) + each("", "\r")]) fails :too_large(CaptionRoom {
    columns: 26,
    lines: 11,
  })

  expect scan(edit mixer) == scan(edit typed)
}

test "an accent or any other carriage return is refused, and the last caption stays on air" {
  var mixer = captioned(["Verse 1"])
  before = scan(edit mixer)
  (line, character) = each(("Noël", 'ë'), ("A\rmen", '\r'), ("Amen\r\r", '\r'), ("Amen\r\n", '\r'))
  expect mixer.load_caption([line]) fails :unknown_character(character)
  expect scan(edit mixer) == before
}

// Each character that a hymnal may have, with what would be typed for it.
const look_alikes: List<(Char, Char)> = [
  ('\u{2018}', '\''),
  ('\u{2019}', '\''),
  ('\u{201c}', '"'),
  ('\u{201d}', '"'),
  ('\u{2013}', '-'),
  ('\u{2014}', '-'),
  ('\u{a0}', ' '),
]

// Returns a line as it would be pasted, and as it would be typed.
fn any_line(edit rng: random.Rng, size: Size) -> (Text, Text) {
  var pasted = "", typed = ""
  for _ in 0..size {
    plain = Char(u8(32 + rng.below(95)))
    pair = if rng.below(2) == 0 { (plain, plain) } else { look_alikes[rng.below(look_alikes.size)] }
    pasted.push_char(pair.0)
    typed.push_char(pair.1)
  }

  if rng.below(2) == 0 { pasted.add("\r") }
  (pasted, typed)
}

fn refusal_of(edit mixer: Studio, lines: [Str]) -> CaptionError? {
  mixer.load_caption(lines) catch refusal { return refusal }
  none
}

type Narrow = Int where 6 <= it <= 50

test "pasted words fit and look exactly as they would if they were typed" (
  width: Narrow,
  seed: u32,
) {
  var rng = random.new(Int(seed)), pasted = captioned(["?"], width, 40), typed = copy pasted
  for _ in 0..8 {
    // Three lines fit. These may be a line too many, or a character too long.
    lines = List.filled_by(rng.below(5), _ => any_line(edit rng, rng.below(width / 6 + 2)))
    expect refusal_of(edit pasted, lines.map(line => line.0[..]))
      == refusal_of(edit typed, lines.map(line => line.1[..]))
    expect scan(edit pasted) == scan(edit typed)
  }
}

test "of all the characters there are, just printable ASCII and those look-alikes are accepted" {
  var mixer = captioned([], 12, 13), accepted = List<Char>()
  for code in 0..=0x10ffff {
    character = Char.of(u32(code)) else continue
    if refusal_of(edit mixer, ["{character}."]) is some(refusal) {
      expect refusal == :unknown_character(character) and character is not ' '..='~'
    } else if character is not ' '..='~' {
      accepted.push(character)
    }
  }

  expect Set.of(accepted) == Set.of(look_alikes.map(pair => pair.0))
}
