// Everything on the page goes by what the dishes are worth at this dinner.
import crc
import json
import test_tabs { BrowserTab, becomes_true, css }
import ./helpers { cap_places, flick, go_on, open_match, places_of }
import ./rules/computer { Plan, Relative }
import ./rules/dinner { Dish }
import ./rules/game { Game }
import ./rules/leftovers { Leftovers }
import ./rules/series { plain_series }

with test_tabs

// The flags and the menu card have these numbers, and mark just those that are higher than usual.
fn expect_worths(tab: BrowserTab, worths: [Int]) {
  expect tab.texts(css(".dish .flag")) == worths.map(worth => "{worth}")
  expect tab.texts(css(".menu .points")) == worths.map(worth => "{worth}")
  for i, dish in Dish.all {
    marks = Int(worths[i] > dish.points)
    expect tab.count(css("#dish-{dish.name} .leftover-mark")) == marks
    expect tab.count(css(".menu li:nth-child({i + 1}) .leftover-mark")) == marks
  }
}

test "a neutral turkey is the only leftover, and scores 6 for whoever wins it" {
  tab = open_match(:weekend, [:quiet])
  expect_worths(tab, [5, 3, 3, 2, 2, 2, 2, 1, 1, 1, 1])
  expect tab.count(css(".legend")) == 0
  go_on(tab, "Next dinner")
  expect_worths(tab, [6, 3, 3, 2, 2, 2, 2, 1, 1, 1, 1])
  expect tab.count(css(".legend")) == 1
  flick(tab, 0, 5)
  expect tab.texts(css(".score")) == ["8", "16"]
}

test "a raid leaves nine leftovers" {
  tab = open_match(:weekend, [:raid])
  go_on(tab, "Next dinner")
  expect_worths(tab, [6, 4, 4, 3, 3, 3, 2, 2, 1, 2, 2])
  expect tab.texts(css(".score")) == ["14", "12"]
}

test "leftovers build up, from one table to the next" {
  tab = open_match(:holidays, [:raid, :raid, :raid])
  go_on(tab, "Next dinner")
  expect_worths(tab, [8, 6, 6, 5, 5, 5, 2, 4, 1, 4, 4])
  expect tab.texts(css(".score")) == ["24", "18"]
}

test "stranded leftovers score nothing, and aren't carried into a rematch" {
  tab = open_match(:weekend, [:raid, :raid])
  expect tab.texts(css(".score")) == ["0", "3"]
  expect tab.texts(css(".cut-off-worth")) == ["21 points stranded", "8 points stranded"]
  go_on(tab, "Rematch")
  expect_worths(tab, [5, 3, 3, 2, 2, 2, 2, 1, 1, 1, 1])
}

test "the treaty notes what a leftover is worth, where it lists it" {
  tab = open_match(:weekend, [:quiet, :countrys_nudge])
  tab.click("Read the treaty")
  expect tab.texts(css(".article.country h3")) == ["II. Won by Country, for 16 points"]
  expect tab.texts(css(".article.country li"))[..2]
    == ["Roast turkey (leftover, worth 6)", "Chocolate cake"]
  expect tab.count(css(".article li")) == 11
}

fn after_norberts_flick(take game: Game, leftovers: Leftovers) -> List<Text> {
  var plan = Plan(:norbert, crc.crc32(0, json.encode(game)))
  while not plan.is_ready() { plan.think(game, leftovers) }
  game.play(plan.flick())
  places_of(game.caps)
}

test "the page's computer plays for this dinner's worths" {
  series = plain_series(:holidays, [:raid, :raid, :raid, :raid], turns_taken: 4)
  expected = after_norberts_flick(series.game, series.leftovers())
  expect expected != after_norberts_flick(series.game, Leftovers())
  tab = open_match(:holidays, [:raid, :raid, :raid, :raid], turns_taken: 4, guest: Relative.norbert)
  tab.set_frame_rate(10)
  expect becomes_true(10s, () => tab.count(css(".facts")) == 1)
  expect cap_places(tab) == expected
}
