// Choosing sources during a transition, as the package's users see it.
import ../studio { Button, Inset, Studio }
import ./rig {
  Pictures, blue, flat, green, lamps, levels, ready_studio, red, scan, scan_rows, show_caption,
}

// Returns a studio that has made this many pictures of a dissolve of 25.
fn dissolving(pictures: Size) -> Studio {
  var mixer = ready_studio()
  mixer.press(:auto(:dissolve, 25))
  for _ in 0..pictures { _ = scan(edit mixer) }
  mixer
}

const eleventh_picture = Pictures { program: flat(levels(17, 0, 14)), preview: flat(blue) }

test "black takes the cameras off air during a transition" {
  var mixer = dissolving(10)
  mixer.press(:program(:black))
  for _ in 0..20 {
    expect scan(edit mixer) == Pictures { program: flat(0), preview: flat(blue) }
    expect lamps(mixer) == [false, false, false]
  }
}

test "a missing camera is refused at once on either bus, and the transition carries on" {
  var mixer = dissolving(10)
  before = mixer.panel
  expect mixer.press(:program(:camera(3))) fails :no_such_camera
  expect mixer.press(:preview(:camera(3))) fails :no_such_camera
  expect mixer.panel == before and scan(edit mixer) == eleventh_picture
}

test "a choice of program ends a transition from the next picture, under the inset and caption" {
  var mixer = dissolving(10), expected = ready_studio()
  set_overlays(edit mixer)
  set_overlays(edit expected)
  _ = scan_rows(edit mixer, 60)
  mixer.press(:program(:black))
  expect scan_rows(edit mixer, 1).program == eleventh_picture.program[..160]
  _ = scan_rows(edit mixer, 59)

  expected.press(:program(:black))
  expect scan(edit mixer) == scan(edit expected)
  expect lamps(mixer) == [false, false, true]
}

fn set_overlays(edit mixer: Studio) {
  mixer.press(:choose_inset(Inset { source: :camera(2), corner: :top_right, size: :third }))
  mixer.press(:inset(:on_air))
  show_caption(edit mixer, ["Amen"])
}

test "a source that's lined up just before a transition ends goes to the preview, and not on air" {
  var mixer = each(dissolving(24), starting_one_picture())
  mixer.press(:preview(:camera(2)))
  expect scan(edit mixer) == Pictures { program: flat(blue), preview: flat(green) }
  expect lamps(mixer) == [false, true, false]

  // The choice is only used once.
  for (program, preview) in [(green, blue), (blue, green)] {
    mixer.press(:cut)
    expect scan(edit mixer) == Pictures { program: flat(program), preview: flat(preview) }
  }
}

fn starting_one_picture() -> Studio {
  var mixer = ready_studio()
  mixer.press(:auto(:dissolve, 1))
  mixer
}

test "the latest choice for the preview waits until a cut or a choice of program" {
  var mixer = dissolving(10)
  mixer.press(:preview(:black))
  mixer.press(:preview(:camera(2)))
  expect mixer.press(:preview(:camera(3))) fails :no_such_camera
  expect scan(edit mixer) == eleventh_picture and lamps(mixer) == [true, true, false]

  (button, program) = each((Button.cut, blue), (Button.program(:camera(0)), red))
  mixer.press(button)
  for _ in 0..=20 {
    expect scan(edit mixer) == Pictures { program: flat(program), preview: flat(green) }
  }
}
