// Cuts, wipes and dissolves, their lamps, and the sources that are chosen while one is running.
import ../studio { Button, Effect, Inset, Studio, rgb }
import ./rig {
  Pictures, blue, flat, green, lamps, levels, ready_studio, red, scan, scan_rows, show_caption,
}

test "a cut swaps the program and the preview, and moves the lamp" {
  var mixer = ready_studio(1, 2)
  expect scan(edit mixer) == Pictures { program: [red, red], preview: [blue, blue] }
  expect lamps(mixer) == [true, false, false]

  mixer.press(:cut)
  expect lamps(mixer) == [true, false, false]
  expect scan(edit mixer) == Pictures { program: [blue, blue], preview: [red, red] }
  expect lamps(mixer) == [false, true, false]
}

test "a wipe crosses the picture, with both lamps lit, and then swaps the buses" {
  var mixer = ready_studio(3, 1)
  mixer.press(:auto(:wipe(:left_to_right), 3))
  expect scan(edit mixer).program == [blue, red, red] and lamps(mixer) == [true, true, false]
  expect scan(edit mixer) == Pictures { program: [blue, blue, red], preview: [blue, blue, blue] }
  expect scan(edit mixer) == Pictures { program: [blue, blue, blue], preview: [red, red, red] }
  expect lamps(mixer) == [false, true, false] and mixer.panel.transition is none
}

test "a dissolve blends the two cameras" {
  var mixer = ready_studio(5, 1)
  mixer.press(:auto(:dissolve, 2))
  expect scan(edit mixer).program == List.filled(5, rgb(128, 0, 128))
  expect lamps(mixer) == [true, true, false]
}

test "a slow transition doesn't light the next lamp until that camera can be seen" {
  var mixer = ready_studio(32, 1)
  mixer.press(:auto(each(Effect.dissolve, :wipe(:left_to_right)), 64))
  expect scan(edit mixer).program == List.filled(32, red) and lamps(mixer) == [true, false, false]
  expect scan(edit mixer).program != List.filled(32, red) and lamps(mixer) == [true, true, false]
}

test "a lamp goes out as soon as a wipe has covered its camera" {
  var mixer = ready_studio(2, 1)
  mixer.press(:auto(:wipe(:diamond), 10))
  for _ in 0..6 { expect scan(edit mixer).program == [red, red] }
  expect scan(edit mixer).program == [blue, blue] and lamps(mixer) == [false, true, false]
  expect mixer.panel.transition is not none
}

test "a second auto is ignored, and a cut ends the transition" {
  var mixer = ready_studio(4, 1)
  mixer.press(:auto(:wipe(:left_to_right), 4))
  _ = scan(edit mixer)
  mixer.press(:auto(:dissolve, 1))
  expect scan(edit mixer).program == [blue, blue, red, red]

  mixer.press(:cut)
  for _ in 0..3 { expect scan(edit mixer).program == [blue, blue, blue, blue] }
}

// Choosing sources during a transition.

// Returns a studio that has made this many pictures of a dissolve of 25.
fn dissolving(pictures: Size) -> Studio {
  var mixer = ready_studio()
  mixer.press(:auto(:dissolve, 25))
  for _ in 0..pictures { _ = scan(edit mixer) }
  mixer
}

const eleventh_picture = Pictures { program: flat(levels(17, 0, 14)), preview: flat(blue) }

test "black takes the cameras off air during a transition" {
  var mixer = dissolving(10)
  mixer.press(:program(:black))
  for _ in 0..20 {
    expect scan(edit mixer) == Pictures { program: flat(0), preview: flat(blue) }
    expect lamps(mixer) == [false, false, false]
  }
}

test "a missing camera is refused at once on either bus, and the transition carries on" {
  var mixer = dissolving(10)
  before = mixer.panel
  expect mixer.press(:program(:camera(3))) fails :no_such_camera
  expect mixer.press(:preview(:camera(3))) fails :no_such_camera
  expect mixer.panel == before and scan(edit mixer) == eleventh_picture
}

test "a choice of program ends a transition from the next picture, under the inset and caption" {
  var mixer = dissolving(10), expected = ready_studio()
  set_overlays(edit mixer)
  set_overlays(edit expected)
  _ = scan_rows(edit mixer, 60)
  mixer.press(:program(:black))
  expect scan_rows(edit mixer, 1).program == eleventh_picture.program[..160]
  _ = scan_rows(edit mixer, 59)

  expected.press(:program(:black))
  expect scan(edit mixer) == scan(edit expected)
  expect lamps(mixer) == [false, false, true]
}

fn set_overlays(edit mixer: Studio) {
  mixer.press(:choose_inset(Inset { source: :camera(2), corner: :top_right, size: :third }))
  mixer.press(:inset(:on_air))
  show_caption(edit mixer, ["Amen"])
}

test "a source that's lined up just before a transition ends goes to the preview, and not on air" {
  var mixer = each(dissolving(24), starting_one_picture())
  mixer.press(:preview(:camera(2)))
  expect scan(edit mixer) == Pictures { program: flat(blue), preview: flat(green) }
  expect lamps(mixer) == [false, true, false]

  // The choice is only used once.
  for (program, preview) in [(green, blue), (blue, green)] {
    mixer.press(:cut)
    expect scan(edit mixer) == Pictures { program: flat(program), preview: flat(preview) }
  }
}

fn starting_one_picture() -> Studio {
  var mixer = ready_studio()
  mixer.press(:auto(:dissolve, 1))
  mixer
}

test "the latest choice for the preview waits until a cut or a choice of program" {
  var mixer = dissolving(10)
  mixer.press(:preview(:black))
  mixer.press(:preview(:camera(2)))
  expect mixer.press(:preview(:camera(3))) fails :no_such_camera
  expect scan(edit mixer) == eleventh_picture and lamps(mixer) == [true, true, false]

  (button, program) = each((Button.cut, blue), (Button.program(:camera(0)), red))
  mixer.press(button)
  for _ in 0..=20 {
    expect scan(edit mixer) == Pictures { program: flat(program), preview: flat(green) }
  }
}

test "an auto that's pressed behind a waiting preview is ignored, and works once that's taken" {
  var mixer = dissolving(10)
  wipe = Button.auto(:wipe(:left_to_right), 2)
  mixer.press(:preview(:camera(2)))
  mixer.press(wipe)
  expect mixer.panel.preview == :camera(1) and mixer.panel.next_preview == :camera(2)
  expect scan(edit mixer) == eleventh_picture

  for _ in 12..25 { _ = scan(edit mixer) }
  expect scan(edit mixer) == Pictures { program: flat(blue), preview: flat(green) }
  expect mixer.panel.next_preview is none

  mixer.press(wipe)
  expect scan(edit mixer).program[..160] == List.filled(80, green) + List.filled(80, blue)
  expect lamps(mixer) == [false, true, true]
}

test "choosing the incoming camera for the program leaves it on the preview too" {
  var mixer = dissolving(10)
  for button in [Button.program(:camera(1)), :cut] {
    mixer.press(button)
    expect scan(edit mixer) == Pictures { program: flat(blue), preview: flat(blue) }
    expect lamps(mixer) == [false, true, false]
  }
}
