import random
import test_tabs { css, wait }
import ./helpers { cap_places, open_game, pull, seat_places }
import ./rules/cloth { country, seat_caps }

with test_tabs

test "the sliders aim a flick, and the dots run half as far as a clear slide" {
  tab = open_game(seat_caps)
  tab.type("Aim", "-300")
  tab.type("Power", "10")
  expect tab.texts(css(".reading")) == ["30.0° left", "10%"]

  // Half of 240 mm at 30 degrees is 104 along and 60 across.
  end = tab.attribute(css(".guide-end"), "cx")?.to_float() else 0.0
  expect 284.0 <= end <= 287.0
  tab.click("Flick")
  wait(1s)
  expect cap_places(tab) == seat_places + ["388 480"]
}

test "the dots are as long if there's a cap in the way, so they can end where the slide does" {
  tab = open_game(seat_caps + [country(400, 600)], turns_taken: 2)
  tab.type("Power", "20")
  end = ["cx", "cy"].map(axis => tab.attribute(css(".guide-end"), axis)?.to_float()?.round())
  expect end == [339.0, 600.0]
  tab.click("Flick")
  wait(2s)
  expect cap_places(tab).last() == "339 600"
  tab.click("House rules")
  expect tab.has_text(
    css("dialog"),
    "The dots run half as far as the cap would go if it hit nothing.",
  )
}

test "a turn can be taken with the keyboard alone" {
  tab = open_game(seat_caps)
  tab.type("Power", "10")
  tab.press_in("Power", "right")
  tab.press("tab")
  tab.press("enter")
  wait(1s)
  expect cap_places(tab) == seat_places + ["444 600"] and tab.is_focused("Flick")
}

test "a double click on Flick takes one turn" {
  tab = open_game(seat_caps)
  tab.type("Power", "10")
  tab.double_click("Flick")
  wait(2s)
  expect cap_places(tab) == seat_places + ["420 600"]
}

test "a double click takes one turn even if the cap stops between the clicks" {
  tab = open_game(seat_caps)
  tab.type("Power", "1")
  tab.click("Flick")
  wait(250ms)
  tab.click("Flick")
  wait(2s)
  expect cap_places(tab) == seat_places + ["204 600"]
}

// Two presses count as a double click if they're up to half a second apart.
test "however soon the caps stop, presses within half a second take one turn" {
  set_time_limit(120s)
  var rng = random.new(each(0..15))
  is_keyboard = each(false, true)
  tab = open_game(seat_caps)
  tab.set_frame_rate(20)
  tab.type("Aim", "{rng.between(-170, 170) * 5}")
  tab.type("Power", "{rng.between(1, 100)}")
  for _ in 0..=5 {
    if is_keyboard { tab.press_in("Flick", "enter") } else { tab.click("Flick") }
    wait(100ms)
  }

  expect tab.attribute(css(".town .hand"), "aria-label") == "5 caps left"
  expect tab.attribute(css(".country .hand"), "aria-label") == "6 caps left"
}

test "the sliders follow a pull, and keep it once it's flicked" {
  tab = open_game(seat_caps)
  pull(tab, -192.0, -144.0)
  expect tab.texts(css(".reading")) == ["36.9° right", "40%"]
  tab.pointer_up()
  expect tab.texts(css(".reading")) == ["36.9° right", "40%"]
}
