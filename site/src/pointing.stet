// The dish whose way home is shown. A mouse or the keyboard points at one, and a tap leaves it
// shown.
import ./aiming { movement, position_of }
import ./fingers
import ./play
import ./rules/cloth { Vector }
import ./rules/dinner { Dish }

var pointed_at: Dish? = none
var tapped: Dish? = none

pub live shown: Dish? = if @pointed_at is none { @tapped } else { @pointed_at }

pub fn point_at(dish: Dish?) { @pointed_at = dish }

pub fn mark(dish: Dish?) { (@tapped, @pointed_at) = (dish, none) }

// A finger or a pen that's on the table, and hasn't strayed far enough to be a drag.
data Touch { pointer: Int, start: Vector, dish: Dish? }

var touch: Touch? = none

// A dish hears a press just before the table does.
var pressed_dish: Dish? = none

pub fn press_dish(dish: Dish) { @pressed_dish = dish }

pub fn press(event: PointerEvent) {
  dish = @pressed_dish.take()
  if fingers.is_finger(event) {
    @touch = Touch { pointer: event.id, start: position_of(event), dish }
  }
}

pub fn move(event: PointerEvent) {
  if @touch is some(touch) and touch.pointer == event.id {
    if not movement(touch.start, event).is_tap() { @touch = none }
  }
}

pub fn release(event: PointerEvent) {
  move(event)
  if @touch is some(touch) and touch.pointer == event.id {
    mark(touch.dish)
    @touch = none
  }
}

pub fn cancel() { @touch = none }

task forget_old_taps {
  restart on play.series

  @tapped = none
}
