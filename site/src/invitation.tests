// Repeating the press that opened New dinner never clears a game.
import test_tabs { BrowserTab, css, wait }
import ./helpers { hands, open_match, tally }

with test_tabs

fn open_fourth_dinner() -> BrowserTab {
  open_match(:holidays, [:raid, :quiet, :raid, :quiet], turns_taken: 5)
}

const fourth_dinner = "Dinner 4 of 4. Totals: Town 14, Country 18"

test "Enter or Space, again and again on New dinner, leaves the match" {
  tab = open_fourth_dinner()
  key = each("enter", "space")
  (presses, pause) = each((2, 80ms), (5, 1s))
  tab.focus("New dinner")
  for _ in 0..presses {
    tab.press(key)
    wait(pause)
  }

  expect tally(tab) == fourth_dinner
  expect tab.is_visible("This match isn’t finished. It will be cleared away, treaties and all.")
  tab.reload()
  expect tally(tab) == fourth_dinner and hands(tab) == [4, 3]
}

test "tabbing to Lay the table and pressing it starts a new match" {
  tab = open_fourth_dinner()
  tab.press_in("New dinner", "enter")
  for _ in 0..3 { tab.press("tab") }
  expect tab.is_focused("Lay the table")
  tab.press(each("enter", "space"))
  expect tally(tab) == "Dinner 1 of 4. Totals: Town 0, Country 0"
  expect tab.count(css("dialog")) == 0
}
