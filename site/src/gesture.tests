import vectors { vec2 }

fn by_mouse(x: F64, y: F64) -> Movement {
  Movement { millimeters: vec2(x, y), pixels: vec2(x, y).length() / 2.0, is_finger: false }
}

test "a pull back and a swipe forward make the same flick" {
  expect flick_for(by_mouse(-192.0, -144.0), :town) == Flick { angle: 369, power: 40 }
  expect flick_for(by_mouse(192.0, 144.0), :town) == Flick { angle: 369, power: 40 }
  expect flick_for(by_mouse(192.0, -144.0), :country) == Flick { angle: -369, power: 40 }
  expect flick_for(by_mouse(-192.0, 144.0), :country) == Flick { angle: -369, power: 40 }
}

test "a twitch is no flick, and a wild drag is held to the limits" {
  expect flick_for(by_mouse(-24.0, 32.0), :town) is none
  expect flick_for(by_mouse(0.0, 5000.0), :town) == Flick { angle: -850, power: 100 }
}

// A pull straight back, on a table that's drawn at `scale` millimeters to the pixel.
fn power_of(pixels: Int, scale: F64, is_finger: Bool) -> Int? {
  millimeters = vec2(-F64(pixels) * scale, 0.0)
  flick_for(Movement { millimeters, pixels: F64(pixels), is_finger }, :town)?.power
}

test "on any size of table, a finger taps within 10 px, starts at 1%, and ends as a mouse does" {
  scale = F64(each(2..=240)) / 4.0
  for pixels in 0..=10 { expect power_of(pixels, scale, true) is none }
  powers = List.filled_by(1200, pixels => power_of(pixels, scale, true)).filter_map(power => power)
  expect powers.first() == 1 and powers.last() == 100 and powers == powers.sorted()
  for pixels in 24..1200 {
    expect power_of(pixels, scale, true) == power_of(pixels, scale, false)
  }
}

test "a mouse flicks from 40 mm, however few pixels that is" {
  expect power_of(5, 8.0, false) is none and power_of(6, 8.0, false) == 2
}
