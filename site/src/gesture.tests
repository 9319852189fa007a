import vectors { vec2 }

test "a pull back and a swipe forward make the same flick" {
  expect flick_for(vec2(-192.0, -144.0), :town) == Flick { angle: 369, power: 40 }
  expect flick_for(vec2(192.0, 144.0), :town) == Flick { angle: 369, power: 40 }
  expect flick_for(vec2(192.0, -144.0), :country) == Flick { angle: -369, power: 40 }
  expect flick_for(vec2(-192.0, 144.0), :country) == Flick { angle: -369, power: 40 }
}

test "a twitch is no flick, and a wild drag is held to the limits" {
  expect flick_for(vec2(-24.0, 32.0), :town) is none
  expect flick_for(vec2(0.0, 5000.0), :town) == Flick { angle: -850, power: 100 }
}
