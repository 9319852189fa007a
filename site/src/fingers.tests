// A tap, a pinch or a scroll never spends a cap.
import test_tabs { BrowserTab, css, wait }
import vectors { vec2 }
import ./helpers {
  cap_places, hands, land, middle, move_to_phone, open_game, open_match, opening, opening_caps,
  raid, scrolled, slide, swipe,
}
import ./rules/cloth { Vector }

with test_tabs

// A point of the window, so many pixels to the right of the turkey and below it.
fn from_turkey(tab: BrowserTab, right: F64, down: F64) -> Vector {
  middle(tab, css("#dish-turkey .foot")) + vec2(right, down)
}

test "a pinch on the table moves no cap, whichever finger lifts first" {
  set_time_limit(120s)
  tab = move_to_phone(open_game(raid, turns_taken: 2))
  before = cap_places(tab)
  (left, right) = (from_turkey(tab, -15.0, 40.0), from_turkey(tab, 15.0, 40.0))
  land(tab, left)
  land(tab, right, finger: 2)
  slide(tab, left - vec2(90.0, 0.0))
  slide(tab, right + vec2(90.0, 0.0), finger: 2)
  for finger in each([1, 2], [2, 1]) { tab.finger_up(finger: finger) }
  wait(1s)
  expect cap_places(tab) == before and tab.texts(css(".score")) == ["0", "3"]
  expect hands(tab) == [5, 5]
}

test "a second finger calls off a drag, and the next drag with one finger flicks" {
  set_time_limit(120s)
  tab = move_to_phone(open_game(raid, turns_taken: 2))
  start = from_turkey(tab, 0.0, 40.0)
  land(tab, start)
  slide(tab, start + vec2(0.0, 40.0))
  expect tab.count(css(".guide")) == 1
  land(tab, from_turkey(tab, 80.0, 0.0), finger: 2)
  expect tab.count(css(".guide")) == 0
  tab.finger_up(finger: 2)
  tab.finger_up()
  expect hands(tab) == [5, 5]
  swipe(tab, start, vec2(0.0, 40.0))
  expect hands(tab) == [4, 5]
}

test "a finger that rolls a little on a dish shows its way home" {
  set_time_limit(120s)
  (width, height, roll) = each((390, 664, 7.0), (390, 664, 9.0), (375, 553, 6.0), (375, 553, 9.0))
  tab = move_to_phone(open_match(:weekend, [:quiet], turns_taken: 0), width: width, height: height)
  swipe(tab, middle(tab, css("#dish-eggs .foot")), vec2(0.0, roll))
  expect hands(tab) == [6, 6]
  expect tab.attribute(css(".route"), "points") == "1940,600 1500,780"
}

test "a swipe on the floor scrolls, and one from a diner or the cloth flicks, wherever it lifts" {
  set_time_limit(120s)
  tab = move_to_phone(open_game(opening_caps))
  swipe(tab, vec2(30.0, from_turkey(tab, 0.0, 0.0).y), vec2(0.0, -150.0))
  expect hands(tab) == [6, 6] and scrolled(tab) > 100.0

  tab.scroll_by(css("html"), 0.0, -1000.0)
  swipe(tab, middle(tab, css(".town .shoulders")), vec2(0.0, -40.0))
  expect hands(tab) == [5, 6] and tab.texts(css(".reading"))[0] == "straight"
  wait(4s)
  cloth = tab.bounding_box(css(".hem"))
  swipe(tab, vec2(cloth.x + 20.0, cloth.y + 60.0), vec2(-60.0, 0.0))
  expect hands(tab) == [5, 5] and scrolled(tab) == 0.0
}
