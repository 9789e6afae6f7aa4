// The terms that the studio's claims and lemmas are written in. None of this runs.
part of studio

// A pixel of the program picture that the last scanned line belongs to.
pub spec fn Studio.program_color(self, x: Int, row: Int) -> Int {
  outgoing = @source_color(@scene.panel().program, x, row)
  incoming = @source_color(@scene.panel().preview, x, row)
  @scene.program_color(x, row, outgoing, incoming, @inset_color(x, row))
}

pub spec fn Studio.preview_color(self, x: Int, row: Int) -> Int {
  @scene.preview_color(x, row, @source_color(@scene.panel().preview, x, row), @inset_color(x, row))
}

pub spec fn Studio.has_same_pictures(self, other: Studio) -> Bool {
  every row in 0..@setup.shape.height {
    every x in 0..@setup.shape.width {
      @program_color(x, row) == other.program_color(x, row)
        and @preview_color(x, row) == other.preview_color(x, row)
    }
  }
}

// Whether two studios have the same setup, frames and caption. Their panels may differ.
spec fn Studio.has_same_content(self, other: Studio) -> Bool {
  @setup == other.setup
    and identical(@stores, other.stores)
    and identical(@scene.caption(), other.scene.caption())
}

// Whether this studio is on the same picture as another, but with no inset chosen.
spec fn Studio.is_without_inset(self, other: Studio) -> Bool {
  @has_same_content(other)
    and @scene.panel() == Panel { ..other.scene.panel(), inset: none, inset_mode: :off }
}

// A source's pixel, as its camera sent it. It's black if there's no frame.
spec fn Studio.source_color(self, source: Source, x: Int, row: Int) -> Int {
  frame_color(@source_frame(source), x, row)
}

// The mean of the block of the inset's source that goes at this place.
spec fn Studio.inset_color(self, x: Int, row: Int) -> Int {
  chosen = @scene.panel().inset else return 0
  (across, down) = (x - chosen.left(@setup.shape), row - chosen.top(@setup.shape))
  block_color(@source_frame(chosen.source), chosen.n(), chosen.n() * across, chosen.n() * down)
}

spec fn Studio.source_frame(self, source: Source) -> [SentLine] {
  :camera(camera) = source else return []
  if camera < @stores.size { @stores[camera].frame_on_show() } else { [] }
}

internal spec fn Studio.waiting_picture(self, camera: Size) -> Picture? {
  if camera < @stores.size { @stores[camera].waiting_picture() } else { none }
}

spec fn Studio.latest_caption(self) -> Caption {
  if @has_new_caption { @next_caption } else { @scene.caption() }
}

// The number of the microphone's first sample in this line, counting both from the studio's start.
spec fn Setup.sample_at(self, line: Int) -> Int { line * @samples_per_frame / @shape.height }

// Whether the delay takes the sound of the line `now` back to the line `shot_at`, or as near as
// three frames allow.
spec fn Studio.is_in_step(self, now: Int, shot_at: Int) -> Bool {
  @sound.delay
    == min(@setup.sample_at(now) - @setup.sample_at(shot_at), 3 * @setup.samples_per_frame)
}

// The first of the outgoing source, the incoming source and the inset that's a camera with a frame,
// and can be seen in that role.
spec fn Studio.followed_camera(self) -> Size? {
  for role in [Role.outgoing, :incoming, :inset] {
    if @scene.source_seen_as(role) is some(:camera(camera))
        and camera < @stores.size
        and @stores[camera].has_picture {
      return camera
    }
  }

  none
}

// The rule for one line's sound, given the delay line as it was before and after.
spec fn is_played(microphone: [i16], sound: [i16], before: DelayLine, after: DelayLine) -> Bool {
  // A fade starts exactly when the delay changes, and is from the delay that was in use.
  is_new = after.delay != before.delay
  fade_left = if is_new { before.fade_size } else { before.fade_left }
  after.old_delay == (if is_new { before.delay } else { before.old_delay })
    and after.fade_left == max(fade_left - sound.size, 0)
    and every at in 0..min(fade_left, sound.size) {
      is_faded(
        sound[at],
        to: before.heard(microphone, at - after.delay),
        from: before.heard(microphone, at - after.old_delay),
        left: fade_left - at,
        size: before.fade_size,
      )
    }
    and every at in fade_left..sound.size {
      sound[at] == before.heard(microphone, at - after.delay)
    }
    and every age in 0..=before.max_delay() {
      after.past(age) == before.heard(microphone, microphone.size - 1 - age)
    }
}
