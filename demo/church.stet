// The church that the demo's cameras and microphone are pointed at. It's 160 units wide and 120
// high, and its time is in seconds.
import math { tau }
import studio { Pixel, rgb }

// Returns the color of one point.
pub fn color_at(x: F64, y: F64, time: F64) -> Pixel {
  pews(x, y)
    else preacher(x - 38.0, y - 62.0, time)
    else bell(x - 126.0, y - 30.0, time)
    else window(x - 80.0, y - 32.0)
    else room(x, y)
}

// The bell is struck every second, and then dies away.
pub fn sound_at(time: F64) -> F64 {
  since = since_strike(time)
  tone = (tau * 660.0 * since).sin() + 0.5 * (tau * 1584.0 * since).sin()
  0.4 * tone * (-6.0 * since).exp()
}

fn since_strike(time: F64) -> F64 { time - time.floor() }

fn is_within(x: F64, y: F64, radius: F64) -> Bool { x * x + y * y < radius * radius }

fn is_odd(stripe: F64) -> Bool { (stripe / 2.0).floor() * 2.0 != stripe.floor() }

fn room(x: F64, y: F64) -> Pixel {
  if y > 88.0 {
    return if (x - 80.0).abs() < (y - 72.0) * 0.4 { rgb(160, 32, 40) } else { rgb(120, 104, 88) }
  }

  if (x - 80.0).abs() < 16.0 and y > 72.0 {
    return if y < 77.0 or (x - 80.0).abs() < 3.0 { rgb(248, 244, 232) } else { rgb(104, 64, 32) }
  }

  shift = if is_odd(y / 8.0) { 8.0 } else { 0.0 }
  if is_odd((x + shift) / 16.0) { rgb(208, 188, 152) } else { rgb(200, 176, 144) }
}

fn window(x: F64, y: F64) -> Pixel? {
  above = min(y, 0.0)
  if y > 30.0 or not is_within(x, above, 19.0) { return none }
  if y > 28.0 or not is_within(x, above, 17.0) { return rgb(72, 56, 48) }
  if (x.abs() < 2.0 and -11.0 < y < 23.0) or (y.abs() < 2.0 and x.abs() < 10.0) {
    return rgb(255, 232, 112)
  }

  glass = [rgb(32, 72, 200), rgb(192, 40, 72), rgb(32, 152, 112), rgb(112, 56, 176)]
  glass[Int(is_odd((x + y) / 9.0)) + 2 * Int(is_odd((x - y) / 9.0))]
}

fn preacher(x: F64, y: F64, time: F64) -> Pixel? {
  if x.abs() < 13.0 and 14.0 < y < 17.0 { return rgb(88, 48, 24) }
  if x.abs() < 11.0 and 14.0 < y < 34.0 {
    return if x.abs() < 3.0 { rgb(32, 120, 64) } else { rgb(128, 80, 40) }
  }

  face_x = x - 0.8 * (2.0 * time).sin()
  if is_within(face_x.abs() - 1.8, y + 0.8, 0.6) { return rgb(24, 16, 16) }
  if is_within(face_x / 1.6, y - 2.4, 0.7 + 0.4 * (17.0 * time).sin()) { return rgb(96, 24, 32) }
  if is_within(face_x, y, 4.6) and y > -2.6 { return rgb(168, 112, 72) }
  if is_within(face_x, y + 1.5, 5.6) { return rgb(40, 32, 32) }
  if is_within(x, y - 14.0, 9.8) and y < 15.0 {
    return if 2.0 < x.abs() < 4.0 { rgb(32, 120, 64) } else { rgb(248, 248, 248) }
  }

  none
}

// The bell flashes as it's struck, so it's easy to see whether the sound is in step.
fn bell(x: F64, y: F64, time: F64) -> Pixel? {
  if x.abs() < 16.0 and -3.0 < y < 0.0 { return rgb(88, 48, 24) }
  angle = 0.35 * (tau * time / 2.0).cos()
  (across, down) = (x * angle.cos() + y * angle.sin(), y * angle.cos() - x * angle.sin())
  is_dome = is_within(across, down - 6.0, 6.0)
  if is_dome or (6.0 <= down < 18.0 and across.abs() < 6.0 + (down - 6.0).powi(3) / 400.0) {
    return if since_strike(time) < 0.08 {
      rgb(255, 255, 208)
    } else if across < -2.0 {
      rgb(232, 176, 48)
    } else {
      rgb(184, 128, 24)
    }
  }

  if is_within(across, down - 19.0, 2.0) { rgb(72, 56, 48) } else { none }
}

fn pews(x: F64, y: F64) -> Pixel? {
  from_aisle = (x - 80.0).abs()
  if from_aisle < 22.0 { return none }
  if y > 110.0 {
    return if y < 112.0 { rgb(144, 88, 48) } else { rgb(96, 56, 32) }
  }

  seat = ((from_aisle - 22.0) / 15.0).floor()
  if not is_within(from_aisle - 29.5 - 15.0 * seat, y - 106.0, 5.0) { return none }
  if is_odd(seat) == (x < 80.0) { rgb(56, 40, 32) } else { rgb(200, 200, 208) }
}
