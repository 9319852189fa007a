// The dish whose way home is shown. A mouse or the keyboard points at one, and a tap leaves it
// shown.
import ./play
import ./rules/dinner { Dish }

var pointed_at: Dish? = none
var tapped: Dish? = none

pub live shown: Dish? = if @pointed_at is none { @tapped } else { @pointed_at }

pub fn point_at(dish: Dish?) { @pointed_at = dish }

pub fn mark(dish: Dish?) { (@tapped, @pointed_at) = (dish, none) }

task forget_old_taps {
  restart on play.series

  @tapped = none
}
