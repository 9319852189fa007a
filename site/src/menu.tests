import test_tabs { css, wait }
import ./helpers { open_game }
import ./rules/cloth { raid, seat_caps, town }

with test_tabs

test "the menu lists each dish with its worth and its standing" {
  tab = open_game(raid, turns_taken: 2)
  (red, blue) = ("Cut off from Town", "Cut off from Country")
  expect tab.texts(css(".menu .name")) == [
    "Roast turkey", "Cherry pie", "Chocolate cake", "Mashed potatoes", "Sweet corn", "Bread rolls",
    "Deviled eggs", "Gravy", "Cranberry sauce", "Peas", "Sprouts",
  ]
  expect tab.texts(css(".menu .points")) == ["5", "3", "3", "2", "2", "2", "2", "1", "1", "1", "1"]
  expect tab.texts(css(".menu .standing"))
    == [red, red, red, blue, red, blue, "Country", blue, "Country", red, red]
}

test "a dish that's won has a route from the seat, and a stranded one has none" {
  tab = open_game(raid, turns_taken: 2)
  tab.hover(css(".menu .name", text: "Deviled eggs"))
  expect tab.attribute(css(".route"), "points") == "1940,600 1500,780"
  tab.hover(css("#dish-turkey .foot"))
  expect tab.count(css(".route")) == 0 and tab.attribute(css(".reach"), "r") == "200"
  expect tab.texts(css(".pointed-at .name")) == ["Roast turkey"]
  tab.hover(css("h1"))
  expect tab.count(css(".reach")) == 0
}

test "the keyboard can point at a dish too" {
  tab = open_game(seat_caps)
  tab.focus(css(".menu .neutral button"))
  expect tab.texts(css(".pointed-at .standing")) == ["Neutral"]
  expect tab.attribute(css(".reach"), "r") == "940"
}

test "a route bends round a raider, by way of the caps on the flank" {
  tab = open_game(raid + [town(300, 200)], turns_taken: 3)
  tab.hover(css(".menu .name", text: "Roast turkey"))
  expect tab.attribute(css(".route"), "points") == "60,600 180,400 650,300 1000,600"
  expect tab.attribute(css(".reach"), "cx") == "1000"
    and tab.attribute(css(".reach"), "cy") == "600"
}

test "each stranded number has a cross, on its flag and the menu card, that leaves it in full view" {
  tab = open_game(raid, turns_taken: 2)
  wait(1s)
  expect tab.count(css(".menu .stranded .strike")) == 9 and tab.count(css(".menu .strike")) == 9
  numbers = tab.bounding_boxes(css(".stranded .flag text"))
  crosses = tab.bounding_boxes(css(".flag .strike"))
  expect crosses.size == 9
  for i, cross in crosses { expect not cross.overlaps(numbers[i]) }
}
