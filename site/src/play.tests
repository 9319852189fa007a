import test_tabs { css, open_tab, wait }
import ./helpers { cap_places, open_game, opening, pull, raid }

with test_tabs

test "a reload keeps the table, and can't take back a shot that's still sliding" {
  tab = open_tab("/")
  pie = tab.attribute(css("#dish-pie"), "transform")
  pull(tab, -65.0, 0.0)
  tab.pointer_up()
  wait(50ms)
  tab.reload()
  expect cap_places(tab) == opening + ["300 600"] and tab.count(css(".tee.country")) == 1
  expect tab.attribute(css("#dish-pie"), "transform") == pie
}

test "a saved game that breaks the rules gives way to a fresh one" {
  expect cap_places(open_game(raid, turns_taken: 12)).size == 4
  expect cap_places(open_game(raid, turns_taken: 13)) == opening
}

test "land that's cut off is drawn in stripes, and its dishes are marked" {
  tab = open_game(raid, turns_taken: 2)
  expect tab.attribute(css(".joined.town"), "d") == "M0,0 230,0 230,1200 0,1200Z"
  expect tab.attribute(css(".cut-off.town"), "d") == "M533.3,0 1576.4,0 1321.1,1200 933.3,1200Z"
  expect tab.attribute(css(".cut-off.country"), "d") == "M230,0 533.3,0 933.3,1200 230,1200Z"
  expect tab.attribute(css("#dish-pie"), "transform") == "translate(700 200)"
  expect tab.count(css("#dish-pie.stranded.town .strike")) == 1
  expect tab.count(css("#dish-gravy.stranded.country .strike")) == 1
  expect tab.count(css("#dish-eggs.won.country")) == 1 and tab.count(css(".won .strike")) == 0
}
