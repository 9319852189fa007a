import test_tabs { css, open_tab, wait }
import ./helpers { drop_cap, flick, give_name, name_ann_and_bob, open_game }
import ./rules/cloth { raid, seat_caps }
import ./rules/computer { Relative }

with test_tabs

test "the first screen is level, and says what to do" {
  tab = open_tab("/")
  expect tab.texts(css(".score")) == ["9", "9"] and tab.count(css(".cut-off-worth")) == 0
  expect tab.texts(css(".prompt")) == ["Your flick"]
  expect tab.has_text(css(".news"), "Drag back anywhere on the table")
}

test "a flick changes the scores, uses a cap, and is reported" {
  tab = open_game(seat_caps)
  tab.type("Power", "5")
  tab.click("Flick")
  expect tab.texts(css(".prompt")) == ["The border is moving…"]
  wait(1s)
  expect tab.texts(css(".score")) == ["15", "8"]
  expect tab.attribute(css(".town .hand"), "aria-label") == "5 caps left"
  expect tab.count(css(".town .hand .emblem")) == 5
    and tab.count(css(".country .hand .emblem")) == 6
  expect tab.texts(css(".facts")) == ["Town takes the turkey and the sprouts."]
  expect tab.texts(css(".prompt")) == ["Country to flick"]
}

test "stranded dishes are shown apart from the score" {
  tab = open_game(raid, turns_taken: 11)
  expect tab.texts(css(".score")) == ["0", "3"]
  expect tab.texts(css(".cut-off-worth")) == ["15 points stranded", "5 points stranded"]
  expect tab.texts(css(".prompt")) == ["Country has the last cap"]
}

test "the news says whose cap fell, and only for that flick" {
  tab = open_game(seat_caps)
  for family in ["Town", "Country"] {
    drop_cap(tab)
    expect tab.texts(css(".facts")) == ["No dish changes hands. {family} loses 1 cap to the floor."]
  }
}

test "with two players, the prompt uses the name of whoever has one" {
  tab = open_game(seat_caps)
  give_name(tab, :town, "Ann")
  expect tab.texts(css(".prompt")) == ["Ann to flick"]
  flick(tab, 0, 5)
  expect tab.texts(css(".prompt")) == ["Country to flick"]
  expect tab.texts(css(".facts")) == ["Town takes the turkey and the sprouts."]
  for (typed, prompt) in [("Bob", "Bob to flick"), ("   ", "Country to flick")] {
    give_name(tab, :country, typed)
    expect tab.texts(css(".prompt")) == [prompt]
  }
}

test "the last cap is announced by name, and the outcome by family" {
  tab = open_game(raid, turns_taken: 11)
  name_ann_and_bob(tab)
  expect tab.texts(css(".prompt")) == ["Bob has the last cap"]
  drop_cap(tab)
  expect tab.texts(css(".prompt")) == ["Country prevails, 3 to 0"]
}

test "against the computer, the prompts use no player's name" {
  name_ann_and_bob(open_game(seat_caps))
  tab = open_game(seat_caps, guest: Relative.norbert)
  expect tab.texts(css(".player")) == ["Ann", "Uncle Norbert"]
  expect tab.texts(css(".prompt")) == ["Your flick"]
  flick(tab, 0, 5)
  expect tab.texts(css(".prompt")) == ["Uncle Norbert is taking aim…"]
}
