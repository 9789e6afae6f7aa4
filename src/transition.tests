import ./plain { line_of, plain_blend, plain_weight }

// Draws a wipe from . to #.
fn drawing(wipe: Wipe, done: Size, frames: Frames) -> Text {
  shape = Shape { width: 12, height: 7 }
  transition = Transition { effect: :wipe(wipe), frames, done }
  List
    .filled_by(shape.height, row => {
      mix = transition.line_mix(shape, row)
      ".".repeat(mix.start) + "#".repeat(mix.end - mix.start) + ".".repeat(shape.width - mix.end)
    })
    .join(" ")
}

fn rows(lines: [Text]) -> Text { lines.join(" ") }

test "the wipes have their shapes" {
  expect drawing(:left_to_right, 1, 3) == rows(List.filled(7, "####........"))
  expect drawing(:top_to_bottom, 1, 3).starts_with("############ ############ ............")
  expect drawing(:box, 1, 2) == rows([
    "............",
    "............",
    "...######...",
    "...######...",
    "...######...",
    "............",
    "............",
  ])

  expect drawing(:diamond, 1, 3) == rows([
    "............",
    ".....##.....",
    "....####....",
    "...######...",
    "....####....",
    ".....##.....",
    "............",
  ])

  expect drawing(:iris, 5, 9) == rows([
    "....####....",
    "...######...",
    "...######...",
    "...######...",
    "...######...",
    "...######...",
    "....####....",
  ])
}

type Small = Int where 1 <= it <= 24

test "a mixed line matches the plain version" (
  effect: Effect,
  width: Small,
  height: Small,
  frames: Small,
) {
  shape = Shape { width, height }
  outgoing = List.filled_by(width, x => u16.wrap(x * 40_503))
  incoming = outgoing.map(pixel => ~pixel)
  for done in 0..frames {
    for row in 0..height {
      var out = List.filled(2 * width, u8(0xaa))
      mix = Transition { effect, frames, done }.line_mix(shape, row)
      mix.render(line_of(outgoing), line_of(incoming), edit out)
      expect out == line_of(List.filled_by(width, x => {
        plain_blend(outgoing[x], incoming[x], plain_weight(effect, done, frames, shape, x, row))
      }))
    }
  }
}

test "the longest wipe of the largest picture starts closed, and ends nearly open" {
  shape = Shape { width: 0xffff, height: 0xffff }
  transition = Transition { effect: :wipe(each(Wipe.all)), frames: 0xffff_ffff }
  first = transition.line_mix(shape, 0x7fff)
  last = Transition { ..transition, done: 0xffff_fffe }.line_mix(shape, 0x7fff)
  expect first.start == first.end and last.end - last.start >= 0xfffd
}
