// Arithmetic that ties the studio's count of lines to its count of samples.
part of studio

proof fn pictures_have_equal_samples(setup: Setup, pictures: Int, lines: Int) {
  require pictures >= 0, lines >= 0
  claim setup.sample_at(pictures * setup.shape.height + lines)
    == pictures * setup.samples_per_frame + setup.sample_at(lines)
}

// A line's first sample is rounded down, so its distance from the top of a picture is rounded up.
proof fn age_in_samples(setup: Setup, now: Int, shot_at: Int) {
  spec height = setup.shape.height
  spec frame = setup.samples_per_frame

  require 0 <= shot_at <= now, now % height == 0

  claim (min(now - shot_at, 3 * height) * frame).ceil_div(height)
    == min(setup.sample_at(now) - setup.sample_at(shot_at), 3 * frame)

  pictures_have_equal_samples(setup, now / height, 0)
  prove ((now - shot_at) * frame).ceil_div(height)
    == now / height * frame - setup.sample_at(shot_at)
  prove (3 * height * frame).ceil_div(height) == 3 * frame
}
