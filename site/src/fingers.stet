// Which touches are the table's, and which are the browser's, to scroll or zoom with. A pen counts
// as a finger.
import browser

pub fn is_finger(event: PointerEvent) -> Bool { event.touch or event.pen }

// The stage itself is hit only where the picture has nothing but floor.
pub fn is_on_floor(press: PointerEvent) -> Bool { is_finger(press) and press.target_is_self }

// Whether a finger has landed while another is down. The browser keeps the count, since a count of
// ours would stay wrong after one lost release.
pub fn is_second(press: PointerEvent) -> Bool {
  is_finger(press)
    and browser.event_of(press.handle)?.as<browser.PointerEvent>()?.is_primary == false
}

// Stops a lone finger on the table from scrolling the page. `touch-action` can't do this, since it
// doesn't apply to the shapes in a picture, and would lose a pinch whose second finger is late.
pub fn hold_page_still(move: EventHandle) {
  event = browser.event_of(move)?.as<TouchEvent>() else return
  is_on_table = event.target != event.current_target
  if is_on_table and event.touches.size == 1 and event.cancelable { event.prevent_default() }
}
