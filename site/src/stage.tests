import random
import test_tabs { BrowserTab, css, open_blank_tab, open_tab, wait }
import vectors { vec2 }
import ./helpers { cap_places, hands, open_game, pull, seat_places }
import ./rules/cloth { Vector, seat_caps }

with test_tabs

test "pulling back and letting go slides a cap, and the border follows it" {
  tab = open_tab("/")

  // This is a power of 5, which is 120 mm.
  pull(tab, -65.0, 0.0)
  expect tab.count(css(".guide")) == 1 and cap_places(tab) == seat_places
  tab.pointer_up()
  wait(150ms)
  midway = tab.attribute(css(".border"), "d") else ""
  expect "M1060,0 1060,1200" < midway < "M1120,0 1120,1200"

  wait(1s)
  expect cap_places(tab) == seat_places + ["300 600"]
  expect tab.attribute(css(".border"), "d") == "M1120,0 1120,1200"
  expect tab.count(css(".tee.country")) == 1
}

test "the mouse flicks from the floor too" {
  tab = open_game(seat_caps)
  tab.point_at(css(".stage"), 6.0, 6.0)
  tab.pointer_down()
  tab.point_at(css(".stage"), 46.0, 6.0)
  tab.pointer_up()
  expect hands(tab) == [5, 6] and tab.texts(css(".reading"))[0] == "straight"
}

test "a click, or a pull that's brought back, flicks nothing" {
  tab = open_tab("/")
  pull(tab, 0.0, 0.0)
  tab.pointer_up()
  pull(tab, -200.0, 0.0)
  tab.point_at(css(".stage"), 302.0, 250.0)
  tab.pointer_up()
  wait(1s)
  expect cap_places(tab) == seat_places and tab.count(css(".tee.town")) == 1
}

test "a press that never moves flicks nothing, even if the window changes size under it" {
  tab = open_game(seat_caps)
  pull(tab, 0.0, 0.0)
  tab.resize(1280, 700)
  tab.pointer_up()
  wait(1s)
  expect cap_places(tab) == seat_places and tab.count(css(".tee.town")) == 1
}

// Drags from a point of the window, which may change size on the way, and reads the sliders.
fn aim_by_dragging(tab: BrowserTab, from: Vector, shift: Vector, size: (Int, Int)) -> List<Text> {
  tab.point_at(css("html"), from.x, from.y)
  tab.pointer_down()
  tab.resize(size.0, size.1)
  tab.point_at(css("html"), from.x + shift.x, from.y + shift.y)
  readings = tab.texts(css(".reading"))
  tab.press("escape")
  tab.pointer_up()
  readings
}

test "only the pointer's movement aims a flick, wherever it starts and whatever the window did" {
  set_time_limit(120s)
  var rng = random.new(1)
  tab = open_game(seat_caps)
  for _ in 0..8 {
    size = (rng.between(900, 1500), rng.between(600, 850))
    from = vec2(F64(rng.between(200, 600)), F64(rng.between(250, 450)))
    shift = vec2(F64(rng.between(-100, -40)), F64(rng.between(-100, 100)))
    while_resizing = aim_by_dragging(tab, from, shift, size)
    expect while_resizing != ["straight", "30%"]
    expect while_resizing == aim_by_dragging(tab, vec2(400.0, 350.0), shift, size)
  }
}

test "Escape calls off a pull" {
  tab = open_tab("/")
  pull(tab, -200.0, 0.0)
  tab.press("escape")
  tab.pointer_up()
  wait(1s)
  expect cap_places(tab) == seat_places
}

test "a pull that starts while a cap is sliding doesn't take the next turn" {
  tab = open_tab("/")
  pull(tab, -65.0, 0.0)
  tab.pointer_up()
  pull(tab, 65.0, 0.0)
  wait(600ms)
  tab.pointer_up()
  expect cap_places(tab) == seat_places + ["300 600"]
}

test "an interrupted touch flicks nothing" {
  tab = open_blank_tab()
  tab.add_touch_screen()
  tab.visit("/")
  tab.finger_down(css(".stage"), 300.0, 250.0)
  tab.finger_move(css(".stage"), 200.0, 250.0)
  expect cap_places(tab) == seat_places and tab.count(css(".guide")) == 1
  tab.cancel_touch()
  wait(1s)
  expect cap_places(tab) == seat_places and tab.count(css(".wedge")) == 0
}

test "a cap that goes over the edge tumbles, and leaves the border where it was" {
  tab = open_tab("/")
  pull(tab, -10.0, 500.0)
  tab.pointer_up()
  wait(600ms)
  expect tab.count(css(".falling")) == 1 and cap_places(tab) == seat_places
  expect tab.attribute(css(".border"), "d") == "M1000,0 1000,1200"
}
