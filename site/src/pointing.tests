import random
import test_tabs { BrowserTab, becomes_true, css, open_tab, wait }
import vectors { vec2 }
import ./helpers {
  drop_cap, flick, hands, invite, land, middle, move_to_phone, open_game, pull, scrolled, swipe,
}
import ./rules/cloth { raid, seat_caps }
import ./rules/computer { Relative }
import ./rules/dinner { Dish }

with test_tabs

// These take places on the table, in millimeters.
fn put_finger(tab: BrowserTab, x: F64, y: F64) { tab.finger_down(css(".scene"), x, y) }

fn tap(tab: BrowserTab, x: F64, y: F64) {
  put_finger(tab, x, y)
  tab.finger_up()
}

fn shows_route_to_eggs(tab: BrowserTab) -> Bool {
  tab.count(css(".route")) == 1
    and tab.attribute(css(".route"), "points") == "1940,600 1500,780"
    and tab.texts(css(".pointed-at .name")) == ["Deviled eggs"]
}

fn shows_nothing(tab: BrowserTab) -> Bool { tab.count(css(".reach, .route, .pointed-at")) == 0 }

test "a tap on a dish shows its way home, until a tap elsewhere on the table" {
  set_time_limit(120s)
  tab = open_game(raid, turns_taken: 2)
  if each(false, true) { tab.resize(390, 800) }
  tab.tap(css("#dish-eggs .foot"))
  wait(2s)
  expect shows_route_to_eggs(tab)
  tab.tap(css("#dish-turkey .foot"))
  expect tab.count(css(".route")) == 0 and tab.attribute(css(".reach"), "r") == "200"
  tab.finger_down(css(".stage"), 195.0, 120.0)
  tab.finger_up()
  expect shows_nothing(tab) and hands(tab) == [5, 5]
}

test "a tap works on the computer's turn and after the game, until a flick or a new game" {
  set_time_limit(120s)
  playing = open_game(raid, turns_taken: 3, guest: Relative.pip)
  playing.set_frame_rate(10)
  tap(playing, 1500.0, 780.0)
  expect shows_route_to_eggs(playing) and hands(playing) == [4, 5]
  expect becomes_true(10s, () => hands(playing) == [4, 4])
  expect shows_nothing(playing)
  playing.close()

  ended = open_game(raid, turns_taken: 12)
  ended.click("Read the treaty")
  ended.click("See the table")
  tap(ended, 1500.0, 780.0)
  expect shows_route_to_eggs(ended)
  invite(ended, "A real relative")
  expect shows_nothing(ended)
}

test "a flick in this tab or another clears a tap" {
  set_time_limit(120s)
  tab = open_game(raid, turns_taken: 2)
  tap(tab, 1500.0, 780.0)
  expect shows_route_to_eggs(tab)
  drop_cap(if each(false, true) { open_tab("/") } else { tab })
  expect shows_nothing(tab)
}

test "a drag that starts on a dish flicks, and only a finger that stays put is a tap" {
  set_time_limit(120s)
  tab = open_game(raid, turns_taken: 2)
  put_finger(tab, 1500.0, 780.0)
  tab.finger_move(css(".scene"), 1480.0, 790.0)
  tab.finger_up()
  expect shows_route_to_eggs(tab)

  // One drag is brought back, and one touch is interrupted.
  put_finger(tab, 1000.0, 600.0)
  tab.finger_move(css(".scene"), 800.0, 600.0)
  tab.finger_move(css(".scene"), 1000.0, 600.0)
  tab.finger_up()
  put_finger(tab, 1000.0, 600.0)
  tab.cancel_touch()
  expect shows_route_to_eggs(tab) and hands(tab) == [5, 5]

  put_finger(tab, 1000.0, 600.0)
  tab.finger_move(css(".scene"), 900.0, 600.0)
  tab.finger_up()
  expect shows_nothing(tab) and hands(tab) == [4, 5]
}

test "a tap on the table takes over from one on the menu card" {
  tab = open_game(raid, turns_taken: 2)
  tab.tap(css(".menu .name", text: "Roast turkey"))
  expect tab.texts(css(".pointed-at .name")) == ["Roast turkey"]
  tap(tab, 1500.0, 780.0)
  expect shows_route_to_eggs(tab)
  tab.tap(css(".menu .name", text: "Roast turkey"))
  tap(tab, 1750.0, 1000.0)
  expect shows_nothing(tab)
}

test "a tap reaches a dish through the mark of a cap that hit it" {
  set_time_limit(120s)
  tab = open_game(seat_caps)
  flick(tab, 0, 60)
  wait(1s)
  mark = tab.bounding_box(css(".clink"))
  stage = tab.bounding_box(css(".stage"))
  tab.finger_down(
    css(".stage"),
    mark.x + mark.width - stage.x - 2.0,
    mark.y + mark.height / 2.0 - stage.y,
  )
  tab.finger_up()
  expect tab.texts(css(".pointed-at .name")) == ["Roast turkey"]
}

test "a mouse's click leaves nothing shown once it has moved away" {
  tab = open_game(raid, turns_taken: 2)
  tab.click(css("#dish-eggs .foot"))
  tab.hover(css("h1"))
  expect shows_nothing(tab)
}

fn on_card(dish: Str) -> Text { css(".menu .name", text: dish) }

fn scroll_to_table(tab: BrowserTab) { tab.scroll_by(css("html"), 0.0, -2000.0) }

// This pulls from bare cloth, on a phone.
fn flick_by_finger(tab: BrowserTab) {
  swipe(tab, middle(tab, css("#dish-turkey .foot")) + vec2(0.0, 40.0), vec2(0.0, 20.0))
}

test "a tap on the menu card lasts through a scroll, until the next flick or a new dinner" {
  set_time_limit(120s)
  tab = move_to_phone(open_game(raid, turns_taken: 2))
  tab.tap(on_card("Deviled eggs"))
  expect shows_route_to_eggs(tab) and scrolled(tab) > 0.0
  scroll_to_table(tab)
  expect shows_route_to_eggs(tab) and scrolled(tab) == 0.0
  flick_by_finger(tab)
  expect hands(tab) == [4, 5] and shows_nothing(tab)

  tab.tap(on_card("Peas"))
  expect tab.texts(css(".pointed-at .name")) == ["Peas"]
  invite(tab, "A real relative")
  expect shows_nothing(tab)
}

test "a finger that only scrolls the menu card marks nothing" {
  set_time_limit(120s)
  tab = move_to_phone(open_game(raid, turns_taken: 2))
  tab.scroll_by(css("html"), 0.0, 400.0)
  swipe(tab, middle(tab, on_card("Roast turkey")), vec2(0.0, -100.0))
  expect scrolled(tab) > 450.0 and shows_nothing(tab)
}

type Step = tap_card | tap_dish | tap_floor | scroll_card | read_rules | take_turn | new_dinner

test "whatever a finger does, the marked dish is the one last tapped since a flick or a new dinner" {
  set_time_limit(120s)
  var rng = random.new(each(0..3))
  tab = move_to_phone(open_game(raid, turns_taken: 2))
  tab.set_frame_rate(10)
  var steps = Step.all[..] + Step.all + [Step.tap_card, Step.tap_card]
  rng.shuffle(edit steps)
  var marked = List<Text>()
  for step in steps {
    dish = Dish.all[rng.below(Dish.all.size)]
    scroll_to_table(tab)
    match step {
      :tap_card => tab.tap(on_card(dish.label))
      :tap_dish => tab.tap(css("#dish-{dish.name} .foot"))
      :tap_floor => swipe(tab, vec2(30.0, 400.0), vec2(0.0, 0.0))
      :scroll_card => {
        tab.scroll_by(css("html"), 0.0, 2000.0)
        swipe(tab, middle(tab, on_card(dish.label)), vec2(0.0, 30.0))
      }
      :read_rules => {
        tab.tap("House rules")
        tab.tap("Back to the table")
      }
      :take_turn => flick_by_finger(tab)
      :new_dinner => {
        tab.tap("New dinner")
        tab.tap("Lay the table")
      }
    }

    if step is :tap_card | :tap_dish { marked = [dish.label] }
    if step is :tap_floor | :take_turn | :new_dinner { marked = [] }
    expect tab.texts(css(".pointed-at .name")) == marked and tab.count(css(".reach")) == marked.size
    wait(1s)
  }
}

test "a dish that was pressed on the card isn't marked again when the treaty gives the focus back" {
  set_time_limit(120s)
  tab = move_to_phone(open_game(raid, turns_taken: 11))
  if each(false, true) { tab.click(on_card("Peas")) } else { tab.tap(on_card("Peas")) }
  scroll_to_table(tab)
  flick_by_finger(tab)
  wait(4s)
  tab.tap("See the table")
  expect tab.is_focused(css(".menu button", showing: "Peas")) and shows_nothing(tab)
}

test "two fingers that land on dishes and lift without moving leave the marked dish as it was" {
  set_time_limit(120s)
  tab = move_to_phone(open_game(raid, turns_taken: 2))
  tab.tap(css("#dish-eggs .foot"))
  expect shows_route_to_eggs(tab)
  land(tab, middle(tab, css("#dish-turkey .foot")))
  land(tab, middle(tab, css("#dish-peas .foot")), finger: 2)
  for finger in each([1, 2], [2, 1]) { tab.finger_up(finger: finger) }
  expect shows_route_to_eggs(tab) and tab.count(css(".reach")) == 1 and hands(tab) == [5, 5]
}

test "the mouse shows a dish while it points at it, and then the tapped one comes back" {
  set_time_limit(120s)
  tab = open_game(raid, turns_taken: 2)
  tab.tap(css("#dish-eggs .foot"))
  tab.hover(css("#dish-turkey .foot"))
  expect tab.texts(css(".pointed-at .name")) == ["Roast turkey"] and tab.count(css(".route")) == 0
  tab.hover(css("h1"))
  expect shows_route_to_eggs(tab)
}

test "a finger that rests on a dish still taps it after Escape, or another tab's flick" {
  set_time_limit(120s)
  tab = open_game(raid, turns_taken: 2)
  put_finger(tab, 1500.0, 780.0)
  if each(false, true) { tab.press("escape") } else { drop_cap(open_tab("/")) }
  tab.finger_up()
  expect shows_route_to_eggs(tab)
}

test "a finger taps a dish while the mouse drags, and neither takes over from the other" {
  set_time_limit(120s)
  tab = open_game(raid, turns_taken: 2)
  pull(tab, -65.0, 0.0)
  tap(tab, 1500.0, 780.0)
  expect shows_route_to_eggs(tab)
  put_finger(tab, 1000.0, 600.0)
  tab.finger_move(css(".scene"), 700.0, 700.0)
  tab.finger_up()
  expect tab.texts(css(".reading")) == ["straight", "5%"] and hands(tab) == [5, 5]
  tab.pointer_up()
  expect hands(tab) == [4, 5]
}
