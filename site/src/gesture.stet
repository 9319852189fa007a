// What a drag across the table means.
import ./rules/cloth { Family, Vector }
import ./rules/slide { Flick, widest_angle }

// These are in the table's millimeters. A drag that's shorter than the slack is called off.
const slack = 40.0
const full_pull = 540.0

pub fn is_tap(drag: Vector) -> Bool { drag.length() <= slack }

// Some people pull back, as with a catapult, and some swipe forward. A cap only ever leaves the
// seat forward, so both mean the same shot.
pub fn flick_for(drag: Vector, family: Family) -> Flick? {
  if is_tap(drag) { return none }
  forward = if family == :town { 1.0 } else { -1.0 }
  is_swipe = drag.x * forward > 0.0
  aim = drag * if is_swipe { forward } else { -forward }
  angle = aim.y.atan2(aim.x.abs()).to_degrees() * 10.0
  power = (drag.length() - slack) / (full_pull - slack) * 100.0
  Flick {
    angle: angle.round().to_int_clamped(-widest_angle, widest_angle),
    power: power.round().to_int_clamped(1, 100),
  }
}
