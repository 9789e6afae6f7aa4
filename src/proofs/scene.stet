// Why the rule for the lamps agrees with the program's pixels.
part of scene

// A source that the lamp rule leaves out can change as it likes, and no pixel changes.
pub proof fn unseen_changes_nothing(
  scene: Scene,
  source: Source,
  x: Int,
  row: Int,
  before: (Int, Int, Int),
  after: (Int, Int, Int),
) {
  require not scene.has_pixel_from(source), 0 <= x < scene.shape().width
  require 0 <= before.0 <= 0xffff,
    0 <= before.1 <= 0xffff,
    0 <= after.0 <= 0xffff,
    0 <= after.1 <= 0xffff
  require scene.panel().program == source or before.0 == after.0
  require scene.panel().preview == source or before.1 == after.1
  require scene.panel().inset?.source == source or before.2 == after.2
  claim scene.program_color(x, row, before.0, before.1, before.2)
    == scene.program_color(x, row, after.0, after.1, after.2)

  pixels.blend_ends(before.0, before.1)
  pixels.blend_ends(after.0, after.1)
}

// Even the least weight shows, and shows through a see-through band.
pub proof fn seen_changes_something(scene: Scene, source: Source) {
  require scene.has_pixel_from(source)
  claim any row in 0..scene.shape().height {
    any x in 0..scene.shape().width { scene.lights_up(source, x, row) }
  }

  prove every row in 0..scene.shape().height {
    every x in 0..scene.shape().width {
      if (scene.panel().program == source and scene.layers.is_seen_at(:outgoing, x, row))
          or (scene.panel().preview == source and scene.layers.is_seen_at(:incoming, x, row)) {
        scene.lights_up(source, x, row)
      }
    }
  }
}
