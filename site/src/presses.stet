// Whether a press flicks, taps, or is left to the browser to scroll or zoom with.
//
// - The mouse flicks from anywhere on the stage, and never taps.
// - A finger on the table or a diner taps if it stays put, and flicks if it doesn't.
// - A finger on the floor or the menu card taps if it stays put, and scrolls if it doesn't.
// - A second finger makes a pinch, and then neither finger does anything else.
//
// gesture.stet says how far a finger can go and still have stayed put.
import browser
import vectors { vec2 }
import ./aiming
import ./gesture { Movement, flick_for }
import ./picture/dishes { dish_at }
import ./picture/scene
import ./play
import ./pointing
import ./rules/cloth { Vector }
import ./rules/dinner { Dish }
import ./rules/slide { Flick }
import ./screen

// A pen presses as a finger does, but between presses it can hover, as a mouse does.
fn is_finger(event: PointerEvent) -> Bool { event.touch or event.pen }
fn can_hover(event: PointerEvent) -> Bool { not event.touch }

// style.css lets a press through the picture, to the stage itself, wherever there's only floor.
fn is_on_floor(press: PointerEvent) -> Bool { press.target_is_self }

// The browser keeps count of the fingers, since a count of ours would stay wrong after one lost
// release.
fn is_second_finger(press: PointerEvent) -> Bool {
  is_finger(press)
    and browser.event_of(press.handle)?.as<browser.PointerEvent>()?.is_primary == false
}

// A pointer that's down on the stage, and what it may still turn out to be. `start` is in the
// window's pixels, since the table's scale can change during a drag.
data Press {
  pointer: Int,
  start: Vector,
  may_flick: Bool,
  may_tap: Bool,
  dish: Dish?,
  flick: Flick? = none,
}

// A mouse, a pen and a finger can all be down at once. Only the first that could flick may do so,
// and only the last that could tap.
var down: List<Press> = []

live drag = @down.first_where(press => press.may_flick)

pub live is_dragging = @drag is not none

// The flick that the drag would make if it were let go now.
pub live pulled = @drag?.flick

pub fn press_stage(event: PointerEvent) {
  if is_second_finger(event) { return }

  // If this pointer is down already, its release was lost, and it starts over.
  forget(event)
  may_tap = is_finger(event)
  may_flick = play.is_persons_turn
    and not @is_dragging
    and event.button == 0
    and not (is_finger(event) and is_on_floor(event))
  if may_tap {
    for edit other in @down { other.may_tap = false }
  }

  dish = if may_tap { dish_at(event) } else { none }
  @down.push(Press { pointer: event.id, start: position_of(event), may_flick, may_tap, dish })
}

pub fn move(event: PointerEvent) {
  index = index_of(event) else return
  edit press = @down[index]
  moved = movement(press.start, event)
  if not moved.is_tap() { press.may_tap = false }
  if press.may_flick and play.turn is some(family) { press.flick = flick_for(moved, family) }
}

pub fn release(event: PointerEvent) {
  move(event)
  press = @down.remove(index_of(event) else return)
  if press.flick is some(flick) { aiming.let_go(flick) }
  if press.may_tap { pointing.mark(press.dish) }
}

// The browser has taken this pointer to scroll or zoom with, or something has interrupted it. The
// page may then move under a drag, so that's called off whichever pointer is making it.
pub fn cancel(event: PointerEvent) {
  forget(event)
  call_off_drag()
}

fn index_of(event: PointerEvent) -> Int? { @down.find_where(press => press.pointer == event.id) }

fn forget(event: PointerEvent) { @down.retain(press => press.pointer != event.id) }

// A finger that hasn't moved can still tap afterwards, since a tap spends nothing.
pub fn call_off_drag() {
  for edit press in @down { (press.may_flick, press.flick) = (false, none) }
}

// A drag doesn't outlast its turn, or a turn of the screen. Nor does it outlast the window's focus,
// since a button that's let go in another window is never reported.
task drop_stale_drags {
  restart on play.series, screen.is_upright

  loop {
    call_off_drag()
    await Window.wait_for(["blur"])
  }
}

// A second finger makes a pinch wherever it lands, so this hears every press on the page.
pub fn press_page(event: PointerEvent) {
  if is_second_finger(event) { @down = [] }
}

// Stops a lone finger on the table from scrolling the page. `touch-action` can't do this, since it
// doesn't apply to the shapes in a picture, and would lose a pinch whose second finger is late.
pub fn hold_page_still(touch_move: EventHandle) {
  event = browser.event_of(touch_move)?.as<TouchEvent>() else return
  is_on_table = event.target != event.current_target
  if is_on_table and event.touches.size == 1 and event.cancelable { event.prevent_default() }
}

fn position_of(event: PointerEvent) -> Vector { vec2(event.client_x, event.client_y) }

fn movement(start: Vector, event: PointerEvent) -> Movement {
  shift = position_of(event) - start
  Movement {
    millimeters: scene.to_table(shift, vec2(event.width, event.height), screen.is_upright),
    pixels: shift.length(),
    is_finger: is_finger(event),
  }
}

// Nothing flicks from the menu card, so there the browser tells a tap from a scroll, and clicks for
// a tap. Not every browser says whether a click came from a finger, so the press before it is
// asked.
var was_card_pressed_by_finger = false

pub fn press_card(event: PointerEvent) { @was_card_pressed_by_finger = is_finger(event) }

pub fn click_card(dish: Dish, click: PointerEvent) {
  is_by_key = click.click_count == 0
  is_tap = @was_card_pressed_by_finger and not is_by_key
  if is_tap { pointing.mark(dish) } else { pointing.point_at(dish) }
}

// A finger comes and goes only by pressing, which may be the start of a scroll.
pub fn hover_over_card(dish: Dish?, event: PointerEvent) {
  if can_hover(event) { pointing.point_at(dish) }
}
