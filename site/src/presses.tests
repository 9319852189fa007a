// A tap, a pinch or a scroll never spends a cap.
import random
import test_tabs { BoundingBox, BrowserTab, css, wait }
import vectors { vec2 }
import ./helpers {
  cap_places, hands, land, middle, move_to_phone, open_game, open_match, scrolled, slide, swipe,
}
import ./rules/cloth { Vector, raid, seat_caps }

with test_tabs

// A point of the window, so many pixels to the right of the turkey and below it.
fn from_turkey(tab: BrowserTab, right: F64, down: F64) -> Vector {
  middle(tab, css("#dish-turkey .foot")) + vec2(right, down)
}

test "a pinch on the table moves no cap, whichever finger lifts first" {
  set_time_limit(120s)
  tab = move_to_phone(open_game(raid, turns_taken: 2))
  before = cap_places(tab)
  (left, right) = (from_turkey(tab, -15.0, 40.0), from_turkey(tab, 15.0, 40.0))
  land(tab, left)
  land(tab, right, finger: 2)
  slide(tab, left - vec2(90.0, 0.0))
  slide(tab, right + vec2(90.0, 0.0), finger: 2)
  for finger in each([1, 2], [2, 1]) { tab.finger_up(finger: finger) }
  wait(1s)
  expect cap_places(tab) == before and tab.texts(css(".score")) == ["0", "3"]
  expect hands(tab) == [5, 5]
}

test "a second finger calls off a drag, and the next drag with one finger flicks" {
  set_time_limit(120s)
  tab = move_to_phone(open_game(raid, turns_taken: 2))
  start = from_turkey(tab, 0.0, 40.0)
  land(tab, start)
  slide(tab, start + vec2(0.0, 40.0))
  expect tab.count(css(".guide")) == 1
  land(tab, from_turkey(tab, 80.0, 0.0), finger: 2)
  expect tab.count(css(".guide")) == 0
  tab.finger_up(finger: 2)
  tab.finger_up()
  expect hands(tab) == [5, 5]
  swipe(tab, start, vec2(0.0, 40.0))
  expect hands(tab) == [4, 5]
}

test "a finger that rolls a little on a dish shows its way home" {
  set_time_limit(120s)
  (width, height, roll) = each((390, 664, 7.0), (390, 664, 9.0), (375, 553, 6.0), (375, 553, 9.0))
  tab = move_to_phone(open_match(:weekend, [:quiet], turns_taken: 0), width: width, height: height)
  swipe(tab, middle(tab, css("#dish-eggs .foot")), vec2(0.0, roll))
  expect hands(tab) == [6, 6]
  expect tab.attribute(css(".route"), "points") == "1940,600 1500,780"
}

test "a swipe on the floor scrolls, and one from a diner or the cloth flicks, wherever it lifts" {
  set_time_limit(120s)
  tab = move_to_phone(open_game(seat_caps))
  swipe(tab, vec2(30.0, from_turkey(tab, 0.0, 0.0).y), vec2(0.0, -150.0))
  expect hands(tab) == [6, 6] and scrolled(tab) > 100.0

  tab.scroll_by(css("html"), 0.0, -1000.0)
  swipe(tab, middle(tab, css(".town .shoulders")), vec2(0.0, -40.0))
  expect hands(tab) == [5, 6] and tab.texts(css(".reading"))[0] == "straight"
  wait(4s)
  cloth = tab.bounding_box(css(".hem"))
  swipe(tab, vec2(cloth.x + 20.0, cloth.y + 60.0), vec2(-60.0, 0.0))
  expect hands(tab) == [5, 5] and scrolled(tab) == 0.0
}

test "a swipe from a chair, beside the diner's shoulders, flicks and doesn't scroll" {
  set_time_limit(120s)
  tab = move_to_phone(open_game(seat_caps))

  // This part of the chair is bare, between the shoulders and the table.
  chair = tab.bounding_box(css(".town .chair"))
  swipe(tab, vec2(chair.x + chair.width * 0.16, chair.y + chair.height * 0.32), vec2(0.0, -40.0))
  expect hands(tab) == [5, 6] and tab.texts(css(".reading"))[0] == "straight"
  expect scrolled(tab) == 0.0
}

test "turning the phone calls off a drag" {
  set_time_limit(120s)
  tab = move_to_phone(open_game(seat_caps))
  start = from_turkey(tab, 0.0, 40.0)
  land(tab, start)
  slide(tab, start + vec2(0.0, 40.0))
  expect tab.count(css(".guide")) == 1
  tab.resize(664, 390)
  expect tab.count(css(".guide")) == 0
  tab.finger_up()
  expect hands(tab) == [6, 6]
}

fn draw_point(edit rng: random.Rng, box: BoundingBox) -> Vector {
  vec2(box.x + box.width * rng.float(), box.y + box.height * rng.float())
}

// Slides a finger between so many pixels from `from`, in any direction that stays on the screen.
fn wander(edit rng: random.Rng, tab: BrowserTab, from: Vector, reach: (F64, F64), finger: Int = 1) {
  stage = tab.bounding_box(css(".stage"))
  loop {
    angle = (360.0 * rng.float()).to_radians()
    to = from + vec2(angle.cos(), angle.sin()) * (reach.0 + (reach.1 - reach.0) * rng.float())
    if 0.0 < to.x < stage.x + stage.width and 0.0 < to.y < stage.y + stage.height {
      return slide(tab, to, finger: finger)
    }
  }
}

// A point of the cloth or, as often, of a diner.
fn draw_table_point(edit rng: random.Rng, tab: BrowserTab) -> Vector {
  if rng.below(2) == 0 {
    return draw_point(edit rng, tab.bounding_box(css(".scene > g > .linen")))
  }

  middle(tab, css(".{if rng.below(2) == 0 { "town" } else { "country" }} .shoulders"))
}

// A point of the stage that's at least 3 px from the table, the diners and their chairs.
fn draw_floor_point(edit rng: random.Rng, tab: BrowserTab) -> Vector {
  stage = tab.bounding_box(css(".stage"))
  furniture = tab.bounding_boxes(css(".wood, .dish, .scene g:has(> .chair, > .shoulders)"))
  loop {
    at = draw_point(edit rng, stage)
    round = BoundingBox { x: at.x - 3.0, y: at.y - 3.0, width: 6.0, height: 6.0 }
    if not furniture.any(box => box.overlaps(round)) { return at }
  }
}

type Touching = tap | pinch | scroll

fn touch(edit rng: random.Rng, tab: BrowserTab, touching: Touching) {
  match touching {
    :tap => {
      at = draw_table_point(edit rng, tab)
      land(tab, at)
      for _ in 0..2 { wander(edit rng, tab, at, (5.0, 10.0)) }
      tab.finger_up()
    }
    :pinch => {
      // One finger is on the table. The other may be anywhere, and may come first or late.
      others = [
        draw_table_point(edit rng, tab),
        draw_floor_point(edit rng, tab),
        middle(tab, css(".bulletin")),
      ]

      var places = [draw_table_point(edit rng, tab), others[rng.below(3)]]
      rng.shuffle(edit places)
      land(tab, places[0])
      if rng.below(2) == 0 { wander(edit rng, tab, places[0], (0.0, 40.0)) }
      land(tab, places[1], finger: 2)

      // One lifts and the other drags on. Then the first comes back, and drags too.
      (gone, left) = if rng.below(2) == 0 { (1, 2) } else { (2, 1) }
      tab.finger_up(finger: gone)
      if rng.below(2) == 0 {
        again = draw_table_point(edit rng, tab)
        land(tab, again, finger: gone)
        wander(edit rng, tab, again, (12.0, 40.0), finger: gone)
        tab.finger_up(finger: gone)
      }

      wander(edit rng, tab, places[left - 1], (0.0, 40.0), finger: left)
      tab.finger_up(finger: left)
    }
    :scroll => {
      at = draw_floor_point(edit rng, tab)
      land(tab, at)
      wander(edit rng, tab, at, (11.0, if rng.below(2) == 0 { 15.0 } else { 100.0 }))
      tab.finger_up()
    }
  }

  tab.scroll_by(css("html"), 0.0, -1000.0)
}

test "on any screen, no tap, pinch or scroll spends a cap, and then one finger's drag spends one" {
  set_time_limit(120s)
  (width, height) = each((320, 568), (667, 375), (1024, 768))
  touching = each(Touching.all)
  var rng = random.new(width + Int(touching))
  tab = move_to_phone(open_match(:weekend, [:raid], turns_taken: 2), width: width, height: height)
  for _ in 0..5 {
    touch(edit rng, tab, touching)
    expect hands(tab) == [5, 5] and tab.count(css(".guide")) == 0
  }

  start = draw_table_point(edit rng, tab)
  land(tab, start)
  wander(edit rng, tab, start, (20.0, 100.0))
  tab.finger_up()
  expect hands(tab) == [4, 5]
}
