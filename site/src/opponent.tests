import test_tabs { becomes_true, css, open_tab, wait }
import ./helpers { cap_places, flick, go_on, hands, invite, open_game, seat_places }
import ./rules/cloth { raid, seat_caps }
import ./rules/computer { Relative }

with test_tabs

test "Uncle Norbert answers each flick, until there's a treaty" {
  set_time_limit(120s)
  tab = open_tab("/")
  tab.set_frame_rate(10)
  expect tab.texts(css(".player")) == ["You", "Uncle Norbert"]
  for turn in 0..6 {
    expect becomes_true(10s, () => tab.is_visible("Your flick"))
    expect hands(tab) == [6 - turn, 6 - turn]
    flick(tab, turn * 100 - 250, 30)
  }

  expect becomes_true(10s, () => tab.is_visible("The Treaty of Sunday Dinner"))
  expect hands(tab) == [0, 0] and tab.count(css(".article li")) == 11
}

test "nobody can flick for the computer, and a reload doesn't lose its turn" {
  set_time_limit(120s)
  tab = open_tab("/")
  tab.set_frame_rate(10)
  flick(tab, 0, 5)
  expect tab.texts(css(".prompt")) == ["Uncle Norbert is taking aim…"]
  tab.press_in("Flick", "enter")
  expect hands(tab) == [5, 6]
  tab.reload()
  expect becomes_true(10s, () => tab.is_visible("Your flick"))
  expect hands(tab) == [5, 5]
}

test "a new dinner stops the computer's turn, or a cap that's sliding" {
  set_time_limit(120s)
  tab = open_tab("/")
  tab.set_frame_rate(10)
  tab.click("Flick")
  wait(each(200ms, 1500ms, 2700ms, 3300ms))
  invite(tab, "Great-Aunt Agatha")
  wait(5s)
  expect cap_places(tab) == seat_places and hands(tab) == [6, 6] and tab.count(css(".facts")) == 0
  expect tab.texts(css(".player")) == ["You", "Great-Aunt Agatha"]
}

test "with a real relative, the computer stays out of it, even after a reload" {
  tab = open_tab("/")
  invite(tab, "A real relative")
  tab.reload()
  flick(tab, 0, 5)
  wait(10s)
  expect hands(tab) == [5, 6] and tab.texts(css(".prompt")) == ["Country to flick"]
}

test "canceling a new dinner changes nothing" {
  tab = open_game(raid, turns_taken: 3)
  tab.click("New dinner")
  expect tab.is_visible("The game that’s on the table will be cleared away.")
  tab.click(css("label b", text: "Cousin Pip"))
  tab.click("Cancel")
  wait(5s)
  expect cap_places(tab).size == 4 and tab.texts(css(".prompt")) == ["Country to flick"]
}

test "after a rematch the computer opens, and you have the last cap" {
  set_time_limit(120s)
  tab = open_game(raid, turns_taken: 12, guest: Relative.pip)
  tab.set_frame_rate(10)
  go_on(tab, "Rematch")
  expect tab.texts(css(".player")) == ["You", "Cousin Pip"]
  for _ in 0..5 {
    expect becomes_true(10s, () => tab.is_visible("Your flick"))
    flick(tab, 400, 12)
  }

  expect becomes_true(10s, () => tab.is_visible("You have the last cap"))
  expect hands(tab) == [1, 0]
}

// One flick is too much a matter of luck to tell the relatives apart, but their thinking isn't.
test "the computer weighs as many ideas as the relative who was invited" {
  // It pauses and winds up for 2 s in all, and thinks for 1, 6 or 60 frames. The test's own steps
  // draw a few frames too.
  (guest, too_soon, in_time) = each(
    (Relative.pip, 1s, 2600ms),
    (Relative.norbert, 2600ms, 5100ms),
    (Relative.agatha, 28s, 32100ms),
  )
  tab = open_game(seat_caps, turns_taken: 1, guest: guest)
  tab.set_frame_rate(2)
  wait(too_soon)
  expect hands(tab) == [5, 6]
  wait(in_time - too_soon)
  expect hands(tab) == [5, 5]
}
