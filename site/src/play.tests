import test_tabs { css, open_tab, wait }
import ./helpers { cap_places, drop_caps, flick, go_on, layout, open_game, pull, seat_places }
import ./rules/cloth { country, raid, seat_caps, town }

with test_tabs

test "a reload keeps the table, and can't take back a shot that's still sliding" {
  tab = open_tab("/")
  pie = tab.attribute(css("#dish-pie"), "transform")
  pull(tab, -65.0, 0.0)
  tab.pointer_up()
  wait(50ms)
  tab.reload()
  expect cap_places(tab) == seat_places + ["300 600"] and tab.count(css(".tee.country")) == 1
  expect tab.attribute(css("#dish-pie"), "transform") == pie
}

test "land that's cut off is drawn in stripes, and its dishes are marked" {
  tab = open_game(raid, turns_taken: 2)
  expect tab.attribute(css(".joined.town"), "d") == "M0,0 230,0 230,1200 0,1200Z"
  expect tab.attribute(css(".cut-off.town"), "d") == "M533.3,0 1576.4,0 1321.1,1200 933.3,1200Z"
  expect tab.attribute(css(".cut-off.country"), "d") == "M230,0 533.3,0 933.3,1200 230,1200Z"
  expect tab.attribute(css("#dish-pie"), "transform") == "translate(700 200)"
  expect tab.count(css("#dish-pie.stranded.town .strike")) == 1
  expect tab.count(css("#dish-gravy.stranded.country .strike")) == 1
  expect tab.count(css("#dish-eggs.won.country")) == 1 and tab.count(css(".won .strike")) == 0
}

test "each flag shows what its dish is worth" {
  tab = open_game(raid, turns_taken: 2)
  expect tab.texts(css(".dish .flag")) == ["5", "3", "3", "2", "2", "2", "2", "1", "1", "1", "1"]
}

test "a cap that's knocked off the table takes its territory with it" {
  tab = open_game(seat_caps + [country(228, 1150)], turns_taken: 2)

  // The intruder has the potatoes and the gravy, and the turkey is still tied.
  expect tab.texts(css(".score")) == ["6", "12"]
  flick(tab, 850, 60)
  expect tab.count(css(".caps .cap.country")) == 1 and tab.count(css(".caps .cap.town")) == 2
  expect tab.has_text(css(".facts"), "Country loses 1 cap to the floor.")
  expect tab.texts(css(".score")) == ["15", "8"]
}

test "each rematch swaps who opens, on a newly laid table, even across a reload" {
  set_time_limit(120s)
  is_from_treaty = each(false, true)
  tab = open_game(raid, turns_taken: 12)
  tab.set_frame_rate(10)
  var layouts = Set.of([layout(tab)])
  for opener in ["Country", "Town", "Country"] {
    tab.click("Read the treaty")
    if not is_from_treaty { tab.click("See the table") }
    tab.click(css(if is_from_treaty { "dialog button" } else { ".afters button" }, text: "Rematch"))
    expect tab.texts(css(".prompt")) == ["{opener} to flick"] and cap_places(tab) == seat_places
    expect not layouts.has(layout(tab))
    layouts.add(layout(tab))
    tab.reload()
    expect tab.texts(css(".prompt")) == ["{opener} to flick"]
    drop_caps(tab, 12)
  }
}

test "Town opens a new dinner, whoever opened the last" {
  tab = open_game(raid, turns_taken: 12)
  if each(false, true) { go_on(tab, "Rematch") }
  before = layout(tab)
  tab.click("New dinner")
  tab.click("Lay the table")
  expect tab.texts(css(".prompt")) == ["Town to flick"] and layout(tab) != before
}

test "a cap that has had to move aside is flicked from where it's shown" {
  blockers = [town(180, 420), town(180, 500), country(180, 635), country(180, 775)]
  tab = open_game(seat_caps + blockers, turns_taken: 4)
  expect tab.attribute(css(".tee .cap.town"), "transform") == "translate(180 880)"
  flick(tab, 0, 5)
  expect cap_places(tab) == seat_places + ["180 420", "180 500", "180 635", "180 775", "300 880"]
}

test "a game goes on when the browser has no room to save it" {
  tab = open_game(seat_caps)
  tab.set_storage_full(true)
  flick(tab, 0, 5)
  expect cap_places(tab) == seat_places + ["300 600"] and tab.texts(css(".score")) == ["15", "8"]
}

test "a game that was saved with two caps overlapping still opens, and they stay put" {
  tab = open_game(seat_caps + [town(300, 200), country(359, 200)], turns_taken: 2)
  flick(tab, 0, 5)
  expect cap_places(tab) == seat_places + ["300 200", "359 200", "300 600"]
}

test "a slide takes as long, and ends in the same place, at any frame rate" {
  tab = open_game(seat_caps)
  tab.set_frame_rate(each(20, 60, 144))
  tab.type("Power", "20")
  tab.click("Flick")

  // Friction takes 0.8 s to stop a cap in 480 mm.
  wait(750ms)
  expect tab.is_visible("The border is moving…")
  wait(200ms)
  expect tab.is_visible("Country to flick") and cap_places(tab) == seat_places + ["660 600"]
}
