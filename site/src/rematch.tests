// Rematch clears the result for good, so nobody should be able to press it by accident.
import test_tabs { BrowserTab, css, wait }
import ./helpers { cap_places, flick, hands, open_game, opening, raid }

with test_tabs

fn rematch_buttons(tab: BrowserTab) -> Int { tab.count(css("button", text: "Rematch")) }

// Taps a point of the window, whatever is there.
fn tap_at(tab: BrowserTab, x: F64, y: F64) {
  page = tab.bounding_box(css("html"))
  tab.finger_down(css("html"), x - page.x, y - page.y)
  tab.finger_up()
}

test "on a phone, more taps where Flick was don't start a rematch" {
  set_time_limit(120s)
  tab = open_game(raid, turns_taken: 11)
  tab.resize(390, 800)
  flick_button = tab.bounding_box("Flick")
  flick(tab, 850, 100)
  scrolled = tab.bounding_box(css("html")).y
  for _ in 0..4 {
    tap_at(tab, flick_button.x + 5.0, flick_button.y + scrolled + 10.0)
    expect hands(tab) == [0, 0] and rematch_buttons(tab) == 0
    wait(300ms)
  }

  wait(1s)
  expect tab.texts(css(".outcome")) == ["Country prevails, 3 to 0"]
  tab.click("See the table")
  tab.click("Rematch")
  expect tab.texts(css(".prompt")) == ["Country to flick"] and cap_places(tab) == opening
}
