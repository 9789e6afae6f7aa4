// Words that are pasted from a hymnal, as the package's users see them.
import ../studio { CaptionRoom, Side, Studio }
import ./rig { empty_studio, red, scan, send }

fn captioned(lines: [Str], width: Side = 160, height: Side = 120) -> Studio {
  var mixer = empty_studio(width, height)
  send(edit mixer, 0, 0, red)
  mixer.press(:caption(:on_air))
  mixer.load_caption(lines)
  mixer
}

test "a pasted line looks as it would if it were typed" {
  var pasted = captioned(["“O’er—‘tis–Amen”\u{a0}1\r"]), typed = captioned([`"O'er-'tis-Amen" 1`])
  expect scan(edit pasted) == scan(edit typed)
}

test "a curly apostrophe takes one character's room, and a final carriage return takes none" {
  var mixer = captioned(["’".repeat(26) + "\r"]), typed = captioned(["'".repeat(26)])
  expect mixer.load_caption(["’".repeat(27) + each("", "\r")]) fails :too_large(CaptionRoom {
    columns: 26,
    lines: 11,
  })

  expect scan(edit mixer) == scan(edit typed)
}

test "an accent or any other carriage return is refused, and the last caption stays on air" {
  var mixer = captioned(["Verse 1"])
  before = scan(edit mixer)
  (line, character) = each(("Noël", 'ë'), ("A\rmen", '\r'), ("Amen\r\r", '\r'), ("Amen\r\n", '\r'))
  expect mixer.load_caption([line]) fails :unknown_character(character)
  expect scan(edit mixer) == before
}
