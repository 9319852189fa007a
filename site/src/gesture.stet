// What a drag across the table means.
import ./rules/cloth { Family, Vector }
import ./rules/slide { Flick, widest_angle }

// These are in the table's millimeters. A drag that's shorter than the slack is called off.
const slack = 40.0
const full_pull = 540.0

// These are in the screen's pixels, since a finger is no steadier for the table being small. It may
// roll 10 and still tap, with a little over for the browser's rounding. Its pull only starts to
// count at 12, which leaves it room for the gentlest flick.
const finger_roll = 10.1
const finger_slack = 12.0

// How far a pointer has come from where it was pressed.
pub data Movement { millimeters: Vector, pixels: F64, is_finger: Bool }

pub fn Movement.is_tap(self) -> Bool {
  @millimeters.length() <= slack or (@is_finger and @pixels <= finger_roll)
}

// The millimeters that count toward the power. A finger's may start late, and then count double
// until they've caught up with a mouse's.
fn Movement.pull(self) -> F64 {
  length = @millimeters.length()
  if not @is_finger { return length - slack }
  min(length - slack, 2.0 * (@pixels - finger_slack) * length / @pixels)
}

// Some people pull back, as with a catapult, and some swipe forward. A cap only ever leaves the
// seat forward, so both mean the same shot.
pub fn flick_for(movement: Movement, family: Family) -> Flick? {
  if movement.is_tap() { return none }
  drag = movement.millimeters
  forward = F64(family.forward())
  is_swipe = drag.x * forward > 0.0
  aim = drag * if is_swipe { forward } else { -forward }
  angle = aim.y.atan2(aim.x.abs()).to_degrees() * 10.0
  power = movement.pull() / (full_pull - slack) * 100.0
  Flick {
    angle: angle.round().to_int_clamped(-widest_angle, widest_angle),
    power: power.round().to_int_clamped(1, 100),
  }
}
