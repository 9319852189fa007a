// Repeating the press that opened New dinner never clears a game.
import random
import test_tabs { BrowserTab, css, wait }
import ./helpers { drop_cap, hands, move_to_phone, open_game, open_match, tally }
import ./rules/cloth { raid, seat_caps }
import ./rules/computer { Relative }

with test_tabs

fn open_fourth_dinner() -> BrowserTab {
  open_match(:holidays, [:raid, :quiet, :raid, :quiet], turns_taken: 5)
}

const fourth_dinner = "Dinner 4 of 4. Totals: Town 14, Country 18"

test "Enter or Space, again and again on New dinner, leaves the match" {
  tab = open_fourth_dinner()
  key = each("enter", "space")
  (presses, pause) = each((2, 80ms), (5, 1s))
  tab.focus("New dinner")
  for _ in 0..presses {
    tab.press(key)
    wait(pause)
  }

  expect tally(tab) == fourth_dinner
  expect tab.is_visible("This match isn’t finished. It will be cleared away, treaties and all.")
  tab.reload()
  expect tally(tab) == fourth_dinner and hands(tab) == [4, 3]
}

test "tabbing to Lay the table and pressing it starts a new match" {
  tab = open_fourth_dinner()
  tab.press_in("New dinner", "enter")
  for _ in 0..3 { tab.press("tab") }
  expect tab.is_focused("Lay the table")
  tab.press(each("enter", "space"))
  expect tally(tab) == "Dinner 1 of 4. Totals: Town 0, Country 0"
  expect tab.count(css("dialog")) == 0
}

test "whatever keys are pressed in the question, only a press of Lay the table replaces the game" {
  set_time_limit(120s)
  var rng = random.new(each(0..4))
  keys = ["enter", "shift+enter", "space", "tab", "tab", "shift+tab", "down", "right", "escape"]
  tab = open_fourth_dinner()
  for _ in 0..40 {
    if tab.count(css("dialog :focus")) == 0 {
      if tab.count(css("dialog")) == 1 { tab.click("Cancel") }
      tab.press_in("New dinner", "enter")
    }

    key = keys[rng.below(keys.size)]
    is_laying = tab.is_focused("Lay the table") and key is "enter" | "shift+enter" | "space"
    before = tab.stored(:local, "dinner")
    tab.press(key)
    wait(Duration.from_ms(rng.below(1000)))
    expect (tab.stored(:local, "dinner") != before) == is_laying
  }
}

test "a repeated key leaves the current opponent and length chosen" {
  tab = open_game(raid, turns_taken: 2, guest: Relative.agatha)
  key = each("enter", "space")
  tab.focus("New dinner")
  for _ in 0..3 { tab.press(key) }
  expect tab.texts(css("input:checked + span b")) == ["Great-Aunt Agatha", "One dinner"]
}

// Opens New dinner, reads its warning if it has one, and cancels.
fn warnings(tab: BrowserTab) -> List<Text> {
  tab.click("New dinner")
  shown = tab.texts(css(".caution"))
  tab.click("Cancel")
  shown
}

test "New dinner warns of a single dinner from its first flick until its last cap has stopped" {
  set_time_limit(120s)
  tab = open_game(seat_caps)
  tab.set_frame_rate(10)
  expect warnings(tab) == []
  for _ in 0..11 {
    drop_cap(tab)
    expect warnings(tab) == ["The game that’s on the table will be cleared away."]
  }

  drop_cap(tab)
  expect warnings(tab) == []
}

test "New dinner warns of a weekend even before its first flick" {
  expect warnings(open_match(:weekend, [:quiet], turns_taken: 0))
    == ["This match isn’t finished. It will be cleared away, treaties and all."]
}

// The page can scroll New dinner up, but never down.
test "at any size of window, Lay the table is below where a repeated click or tap would land" {
  set_time_limit(120s)
  tab = if each(false, true) { move_to_phone(open_fourth_dinner()) } else { open_fourth_dinner() }
  tab.click("New dinner")
  wait(1s)
  for (width, height) in [
    (320, 480), (390, 664), (568, 240), (844, 390), (1024, 768), (1920, 1080),
  ] {
    tab.resize(width, height)
    opener = tab.bounding_box(css(".masthead button:last-child"))
    expect tab.bounding_box("Lay the table").y > opener.y + opener.height
  }
}
