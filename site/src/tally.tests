import test_tabs { css, open_tab, wait }
import ./helpers {
  drop_caps, flick, go_on, hands, invite, open_game, open_match, start_drop, tally,
}
import ./rules/cloth { raid }
import ./rules/series { plain_series }
import ./save_format { save_of }

with test_tabs

test "a single dinner has no standings" {
  expect open_game(raid, turns_taken: each(2, 12)).count(css(".tally")) == 0
}

test "a dinner joins the totals when its last cap stops, and live scores never do" {
  set_time_limit(120s)
  tab = open_match(:weekend, [:quiet], turns_taken: 11)
  tab.set_frame_rate(10)
  start_drop(tab)
  wait(300ms)
  expect tab.is_visible("The border is moving…")
  expect tally(tab) == "Dinner 1 of 2. Totals: Town 0, Country 0"
  wait(700ms)
  expect tab.texts(css(".prompt")) == ["Honors are even, at 9 each"]
  expect tally(tab) == "Dinner 1 of 2. Totals: Town 9, Country 9"

  go_on(tab, "Next dinner")
  flick(tab, 0, 5)
  expect tally(tab) == "Dinner 2 of 2. Totals: Town 9, Country 9"
  drop_caps(tab, 11)
  expect tally(tab) == "Dinner 2 of 2. Totals: Town 17, Country 25"

  go_on(tab, "Rematch")
  expect tally(tab) == "Dinner 1 of 2. Totals: Town 0, Country 0"
    and tab.is_visible("Country to flick")
}

test "a dinner is counted once, however often the page is reloaded as it ends" {
  tab = open_match(:holidays, [:quiet], turns_taken: 11)
  start_drop(tab)
  for _ in 0..2 {
    tab.reload()
    expect tally(tab) == "Dinner 1 of 4. Totals: Town 9, Country 9"
  }
}

test "Next dinner moves every tab on by one dinner, even if it's pressed again unheard" {
  tabs = [open_match(:holidays, [:quiet]), open_tab("/")]
  wait(2s)
  next_dinner = css("dialog button", text: "Next dinner")
  if each(false, true) {
    tabs[0].click(next_dinner)
  } else {
    // This is what the first press saves.
    second = plain_series(:holidays, [:quiet, :quiet], turns_taken: 0)
    tabs[0].store(:local, "dinner", save_of(second), is_heard: false)
    tabs[0].click(next_dinner)
    if tabs[1].is_visible(next_dinner) { tabs[1].click(next_dinner) }
  }

  for tab in [tabs[0], tabs[1], open_tab("/")] {
    expect tally(tab) == "Dinner 2 of 4. Totals: Town 9, Country 9" and hands(tab) == [6, 6]
    expect tab.texts(css("#dish-turkey .flag")) == ["6"] and tab.count(css("dialog")) == 0
  }
}

test "a tab that missed the rest of a match doesn't start a rematch by its Next dinner" {
  tab = open_match(:weekend, [:raid])
  wait(2s)
  ended = save_of(plain_series(:weekend, [:raid, :raid]))
  tab.store(:local, "dinner", ended, is_heard: false)
  tab.click(css("dialog button", text: "Next dinner"))
  expect tally(tab) == "Dinner 2 of 2. Totals: Town 0, Country 6"
  expect tab.stored(:local, "dinner") == ended and tab.count(css("button", text: "Rematch")) == 0
}

test "a new dinner clears the totals and leftovers in every tab" {
  tabs = [open_match(:holidays, [:raid, :raid]), open_tab("/")]
  invite(tabs[0], "A real relative")
  for tab in tabs {
    expect tally(tab) == "Dinner 1 of 4. Totals: Town 0, Country 0"
    expect tab.count(css(".leftover-mark")) == 0 and tab.is_visible("Town to flick")
  }
}
