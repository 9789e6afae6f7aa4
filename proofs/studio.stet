// What follows from the rules for a studio's pictures and lamps, and the arithmetic of its sound.
part of studio

// Nobody is broadcast by a camera whose lamp is dark. If two studios differ only in what that
// camera has sent, their programs are the same.
pub proof fn a_dark_camera_is_never_on_air(a: Studio, b: Studio, camera: Size, x: Size, row: Size) {
  require identical(b, Studio { ..a, stores: b.stores }), camera < a.setup.cameras
  require every other, store in a.stores { other == camera or identical(store, b.stores[other]) }
  require not a.is_lamp_lit(camera), not b.is_lamp_lit(camera), x < a.setup.shape.width
  claim a.program_color(x, row) == b.program_color(x, row)

  panel = a.scene.panel()
  if not a.scene.has_pixel_from(:camera(camera)) {
    scene.unseen_changes_nothing(
      a.scene,
      :camera(camera),
      x,
      row,
      (
        a.source_color(panel.program, x, row),
        a.source_color(panel.preview, x, row),
        a.inset_color(x, row),
      ),
      (
        b.source_color(panel.program, x, row),
        b.source_color(panel.preview, x, row),
        b.inset_color(x, row),
      ),
    )
  }
}

// A lit lamp is never a false alarm. In a dark church, a light in that camera would be broadcast.
pub proof fn a_lit_camera_can_be_seen(studio: Studio, camera: Size) {
  require camera < studio.setup.cameras, studio.is_lamp_lit(camera)
  claim any row in 0..studio.setup.shape.height {
    any x in 0..studio.setup.shape.width { studio.scene.lights_up(:camera(camera), x, row) }
  }

  scene.seen_changes_something(studio.scene, :camera(camera))
}

// With no transition, no camera is on air but the program's and the inset's.
pub proof fn only_a_transition_airs_the_preview(studio: Studio, camera: Size) {
  spec panel = studio.scene.panel()

  require panel.transition is none, camera < studio.setup.cameras, studio.is_lamp_lit(camera)

  claim panel.program == :camera(camera) or panel.program_inset()?.source == :camera(camera)
}

// The panel's other settings change no pixel of the program, no lamp, and not which camera the
// sound follows.
pub proof fn only_settings_on_air_are_broadcast(
  a: Studio,
  b: Studio,
  camera: Size,
  x: Int,
  row: Int,
) {
  require a.has_same_content(b)
  require a.scene.panel().on_air() == b.scene.panel().on_air()

  claim a.program_color(x, row) == b.program_color(x, row)
  claim if camera < a.setup.cameras { a.is_lamp_lit(camera) == b.is_lamp_lit(camera) }
  claim a.followed_camera() == b.followed_camera()

  prove a.scene.source_seen_as(:outgoing) == b.scene.source_seen_as(:outgoing)
  prove a.scene.source_seen_as(:incoming) == b.scene.source_seen_as(:incoming)
  prove a.scene.source_seen_as(:inset) == b.scene.source_seen_as(:inset)
}

// The inset never changes a pixel outside its border, compared with having no inset at all.
pub proof fn an_inset_stays_inside_its_border(studio: Studio, bare: Studio, x: Int, row: Int) {
  require bare.is_without_inset(studio)
  require if studio.scene.panel().inset is some(chosen) {
    not chosen.covers(studio.setup.shape, x, row)
  }

  claim studio.program_color(x, row) == bare.program_color(x, row)
  claim studio.preview_color(x, row) == bare.preview_color(x, row)
}

// Until it's on air, the inset changes no pixel of the program, no lamp, and not which camera the
// sound follows. By `scan_line`'s claims, that camera is all that the sound takes from the picture.
pub proof fn an_inset_off_air_changes_nothing(
  studio: Studio,
  bare: Studio,
  camera: Size,
  x: Int,
  row: Int,
) {
  require bare.is_without_inset(studio), studio.scene.panel().inset_mode is :off | :cued
  claim studio.program_color(x, row) == bare.program_color(x, row)
  claim if camera < studio.setup.cameras { studio.is_lamp_lit(camera) == bare.is_lamp_lit(camera) }
  claim studio.followed_camera() == bare.followed_camera()
}

// Nothing shows through a solid band, on either output, whatever is behind it.
pub proof fn a_solid_band_is_navy_or_a_letter(studio: Studio, x: Int, row: Int) {
  spec panel = studio.scene.panel()
  spec color = if studio.scene.caption().has_letter(x, row) { 0xffff } else { 0x0008 }

  require panel.band == :solid, studio.scene.caption().has_band(row)
  require 0 <= row < studio.setup.shape.height

  claim if panel.caption == :on_air { studio.program_color(x, row) == color }
  claim if panel.caption is :cued | :on_air { studio.preview_color(x, row) == color }
}

// The band's setting changes no pixel outside the band's rows, or of an output with no caption.
pub proof fn the_band_setting_stays_inside_the_band(a: Studio, b: Studio, x: Int, row: Int) {
  spec mode = a.scene.panel().caption
  spec is_outside = not a.scene.caption().has_band(row)

  require a.has_same_content(b)
  require a.scene.panel() == Panel { ..b.scene.panel(), band: a.scene.panel().band }

  claim if is_outside or mode != :on_air { a.program_color(x, row) == b.program_color(x, row) }
  claim if is_outside or mode == :off { a.preview_color(x, row) == b.preview_color(x, row) }
}

// Arithmetic that ties the studio's count of lines to its count of samples.

proof fn pictures_have_equal_samples(setup: Setup, pictures: Int, lines: Int) {
  require pictures >= 0, lines >= 0
  claim setup.sample_at(pictures * setup.shape.height + lines)
    == pictures * setup.samples_per_frame + setup.sample_at(lines)
}

// A line's first sample is rounded down, so its distance from the top of a picture is rounded up.
proof fn age_in_samples(setup: Setup, now: Int, shot_at: Int) {
  spec height = setup.shape.height
  spec frame = setup.samples_per_frame

  require 0 <= shot_at <= now, now % height == 0

  claim (min(now - shot_at, 3 * height) * frame).ceil_div(height)
    == min(setup.sample_at(now) - setup.sample_at(shot_at), 3 * frame)

  pictures_have_equal_samples(setup, now / height, 0)
  prove ((now - shot_at) * frame).ceil_div(height)
    == now / height * frame - setup.sample_at(shot_at)
  prove (3 * height * frame).ceil_div(height) == 3 * frame
}
