// The flick that a person is lining up.
import vectors { vec2 }
import ./fingers
import ./gesture { Movement, flick_for }
import ./picture/scene
import ./play
import ./rules/cloth { Vector }
import ./rules/slide { Angle, Flick, Power }
import ./screen
import ./sound

// `start` is in the window's pixels, since the table's scale can change during a drag.
data Drag { pointer: Int, start: Vector, flick: Flick? = none }

var drag: Drag? = none

// What the sliders are set to. It's only shown on the table once someone has used them.
pub var dialed = Flick { angle: 0, power: 30 }
var is_dialing = false

pub live pulled = @drag?.flick
pub live shown: Flick? = if @drag is none and @is_dialing { @dialed } else { @pulled }

pub fn dial_angle(angle: Angle) { (@dialed.angle, @is_dialing) = (angle, true) }
pub fn dial_power(power: Power) { (@dialed.power, @is_dialing) = (power, true) }

pub fn flick_as_dialed() {
  cancel()
  sound.wake()
  if play.is_persons_turn { play.shoot(@dialed) }
}

pub fn position_of(event: PointerEvent) -> Vector { vec2(event.client_x, event.client_y) }

pub fn movement(start: Vector, event: PointerEvent) -> Movement {
  shift = position_of(event) - start
  Movement {
    millimeters: scene.to_table(shift, vec2(event.width, event.height), screen.is_upright),
    pixels: shift.length(),
    is_finger: fingers.is_finger(event),
  }
}

pub fn press(event: PointerEvent) {
  if not play.is_persons_turn or event.button != 0 or fingers.is_on_floor(event) { return }

  // Another pointer can't take over. The same one starts over, since its release must have been
  // lost.
  if @drag is some(drag) and drag.pointer != event.id { return }
  @drag = Drag { pointer: event.id, start: position_of(event) }
}

pub fn move(event: PointerEvent) {
  family = play.turn else return
  if edit @drag is some(drag) and drag.pointer == event.id {
    drag.flick = flick_for(movement(drag.start, event), family)
  }
}

pub fn release(event: PointerEvent) {
  if @drag?.pointer != event.id { return }
  move(event)
  if @pulled is some(flick) {
    (@dialed, @is_dialing) = (flick, false)
    flick_as_dialed()
  }

  cancel()
}

pub fn cancel() { @drag = none }

// A drag doesn't outlast its turn, or a turn of the screen. Nor does it outlast the window's focus,
// since a button that's let go in another window is never reported.
task drop_stale_drags {
  restart on play.series, screen.is_upright

  loop {
    cancel()
    await Window.wait_for(["blur"])
  }
}
