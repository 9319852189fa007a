// The flick that a person is lining up.
import vectors { vec2 }
import ./gesture { flick_for }
import ./picture/scene
import ./play
import ./rules/cloth { Vector }
import ./rules/slide { Flick }

data Drag { pointer: Int, start: Vector, flick: Flick? = none }

var drag: Drag? = none

pub live pulled = @drag?.flick

// Where an event happened, in the table's millimeters. Only the differences between these are used.
fn position_of(event: PointerEvent) -> Vector {
  vec2(event.client_x, event.client_y) * max(scene.width / event.width, scene.height / event.height)
}

pub fn press(event: PointerEvent) {
  if play.turn is none or event.button != 0 or @drag is not none { return }
  @drag = Drag { pointer: event.id, start: position_of(event) }
}

pub fn move(event: PointerEvent) {
  family = play.turn else return
  if edit @drag is some(drag) and drag.pointer == event.id {
    drag.flick = flick_for(position_of(event) - drag.start, family)
  }
}

pub fn release(event: PointerEvent) {
  if @drag?.pointer != event.id { return }
  move(event)
  if @pulled is some(flick) { play.shoot(flick) }
  cancel()
}

pub fn cancel() { @drag = none }

// A button that's let go in another window is never reported.
task cancel_on_blur {
  loop {
    await Window.wait_for(["blur"])
    cancel()
  }
}
