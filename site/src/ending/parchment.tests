import random
import test_tabs { BrowserTab, css, wait }
import ../helpers { cap_places, flick, open_game, seat_places }
import ../rules/cloth { Cap, Family, Spot, country, raid, seat_caps, town }
import ../rules/dinner { Dish }

with test_tabs

fn open_treaty(caps: List<Cap>) -> BrowserTab {
  tab = open_game(caps, turns_taken: 12)
  wait(2s)
  tab
}

test "the last cap brings out a treaty, which counts that cap" {
  tab = open_game(seat_caps, turns_taken: 11)
  expect tab.count(css("dialog")) == 0
  flick(tab, 0, 5)
  expect tab.count(css("dialog")) == 0 and tab.count(css(".tee")) == 0
  wait(2s)
  expect tab.texts(css(".outcome")) == ["Country prevails, 15 to 8"]
  expect tab.texts(css(".article h3"))
    == ["I. Won by Town, for 8 points", "II. Won by Country, for 15 points"]
  expect tab.texts(css(".article.town li"))
    == ["Cherry pie", "Mashed potatoes", "Bread rolls", "Gravy"]
  expect tab.texts(css(".penalty")) == ["Town shall do the washing-up, and be gracious about it."]
  expect tab.texts(css(".signature small")) == ["under protest", "with some smugness"]
}

test "stranded dishes have their own articles" {
  tab = open_treaty(raid)
  expect tab.texts(css(".outcome")) == ["Country prevails, 3 to 0"]
  expect tab.texts(css(".article.won li")) == ["Deviled eggs", "Cranberry sauce"]
  expect tab.texts(css(".article.stranded.country li"))
    == ["Mashed potatoes", "Bread rolls", "Gravy"]
  expect tab.texts(css(".article.stranded.town h3"))
    == ["III. Stranded in Town territory, for no points"]
  expect tab.count(css(".annex .pin.stranded")) == 9
}

test "the treaty is as fair to Town when the raid is theirs" {
  // This is `raid` with the table turned round, so each dish swaps with the other of its pair.
  tab = open_treaty(seat_caps + [country(1000, 800), town(1600, 600)])
  expect tab.texts(css(".outcome")) == ["Town prevails, 3 to 0"]
  expect tab.texts(css(".article h3")) == [
    "I. Won by Town, for 3 points",
    "II. Won by Country, for 0 points",
    "III. Stranded in Town territory, for no points",
    "IV. Stranded in Country territory, for no points",
  ]
  expect tab.texts(css(".article.won li")) == ["Bread rolls", "Gravy"]
  expect tab.texts(css(".penalty"))
    == ["Country shall do the washing-up, and be gracious about it."]
  expect tab.texts(css(".signature small")) == ["with some smugness", "under protest"]
}

test "the treaty's map shows the table as it ended" {
  tab = open_treaty(raid)
  for part in [".border", ".joined.town", ".joined.country", ".cut-off.town", ".cut-off.country"] {
    on_table = tab.attribute(css(".scene {part}"), "d") else ""
    expect on_table != "" and tab.attribute(css(".annex {part}"), "d") == on_table
  }

  expect tab.count(css(".annex .cap")) == 4
}

test "a draw is a draw, and can be copied" {
  tab = open_treaty(seat_caps)
  tab.click("Copy the text")
  expect tab.is_visible("Copied")
  expect tab.copied() == """
    The Treaty of Sunday Dinner
    Honors are even, at 9 each.

    I. Won by Town, for 9 points: Cherry pie, Mashed potatoes, Bread rolls, Gravy, Peas. To be held in perpetuity, leftovers included.
    II. Won by Country, for 9 points: Chocolate cake, Sweet corn, Deviled eggs, Cranberry sauce, Sprouts. To have and to hold, with no remarks about portions.
    III. Neutral, for no points: Roast turkey. To be stared at politely until somebody cracks.
    Town shall wash, and Country shall dry.
    """
}

test "wherever the caps are, the treaty on the page names every dish once" {
  count = each(0, 1, 2, 3, 5, 8, 11, 14)
  var rng = random.new(count)
  tab = open_treaty(List.filled_by(count, i => {
    Cap { family: Family.all[i % 2], at: Spot { x: rng.between(1, 1999), y: rng.between(1, 1199) } }
  }))

  expect tab.texts(css(".article li")).sorted() == Dish.all.map(dish => "{dish.label}").sorted()
}

test "the treaty can be put away and read again" {
  tab = open_treaty(raid)
  tab.click("See the table")
  wait(3s)
  expect tab.count(css("dialog")) == 0 and not tab.is_visible("Flick")
  tab.click("Read the treaty")
  expect tab.count(css("dialog")) == 1
}

test "a treaty that's been read early doesn't come out again by itself" {
  tab = open_game(raid, turns_taken: 12)
  tab.click("Read the treaty")
  tab.click("See the table")
  wait(3s)
  expect tab.count(css("dialog")) == 0
}

test "a rematch clears the table, and the other family opens" {
  tab = open_treaty(raid)
  tab.click(css("dialog button", text: "Rematch"))
  wait(3s)
  expect tab.count(css("dialog")) == 0
    and cap_places(tab) == seat_places
    and tab.is_visible("Flick")
  expect tab.texts(css(".prompt")) == ["Country to flick"]
  tab.reload()
  expect cap_places(tab) == seat_places
}

test "Escape puts the treaty away at once, and a click outside does once it has unrolled" {
  tab = open_game(raid, turns_taken: 12)
  tab.click("Read the treaty")
  tab.press("escape")
  expect tab.count(css("dialog")) == 0 and tab.is_focused("Read the treaty")

  tab.hover(css("h1"))
  tab.press("enter")
  wait(700ms)
  expect tab.count(css("dialog")) == 1
  tab.pointer_down()
  tab.pointer_up()
  expect tab.count(css("dialog")) == 0
}
