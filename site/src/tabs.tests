// Several tabs of one browser, which all follow the one saved game.
import random
import test_tabs { BrowserTab, becomes_true, css, open_blank_tab, open_tab, wait }
import ./helpers {
  cap_places, drop_cap, flick, hands, invite, layout, open_game, places_of, pull, seat_places,
}
import ./rules/cloth { raid, seat_caps }
import ./rules/computer { Relative }
import ./rules/dinner { Dinner }
import ./rules/game { Game }
import ./rules/series { plain_series, single_dinner }
import ./rules/slide { Flick }
import ./save_format { Saved, save_of }

with test_tabs

fn prompt(tab: BrowserTab) -> Text { tab.texts(css(".prompt"))[0] }

test "two people can take their turns in different tabs" {
  set_time_limit(120s)
  first = open_game(seat_caps)
  second = open_tab("/")
  flick(first, 0, 5)
  expect cap_places(second) == seat_places + ["300 600"] and prompt(second) == "Country to flick"
  expect first.count(css(".facts")) == 1

  flick(second, 0, 10)
  for tab in [first, second, open_tab("/")] {
    expect cap_places(tab) == seat_places + ["300 600", "1580 600"]
    expect tab.texts(css(".score")) == ["9", "14"] and prompt(tab) == "Town to flick"
  }

  expect first.count(css(".facts")) == 0
}

test "a drag that's held in one tab can't take back a cap that fell in another" {
  set_time_limit(120s)
  first = open_game(seat_caps)
  second = open_tab("/")
  pull(second, -65.0, 0.0)
  expect second.count(css(".guide")) == 1
  drop_cap(first)
  second.pointer_up()
  wait(1s)
  for tab in [first, second] {
    expect cap_places(tab) == seat_places and hands(tab) == [5, 6]
    tab.reload()
    expect cap_places(tab) == seat_places and hands(tab) == [5, 6]
  }
}

test "looking at an old tab doesn't let the computer flick there" {
  set_time_limit(120s)
  first = open_game(seat_caps, guest: Relative.pip)
  first.set_frame_rate(10)
  flick(first, 0, 5)
  first.hide()

  second = open_tab("/")
  second.set_frame_rate(10)
  for left in [5, 4, 3] {
    expect becomes_true(10s, () => prompt(second) == "Your flick")
    expect hands(second) == [left, left]
    if left > 3 { flick(second, left * 100, 20) }
  }

  caps = cap_places(second)
  second.close()
  first.show()
  wait(10s)
  expect cap_places(first) == caps and hands(first) == [3, 3] and prompt(first) == "Your flick"
  first.reload()
  expect cap_places(first) == caps and hands(first) == [3, 3] and prompt(first) == "Your flick"
}

test "the computer answers once in two tabs, and a new dinner sends it home from both" {
  set_time_limit(120s)
  tabs = [open_game(seat_caps, guest: Relative.norbert), open_tab("/")]
  for tab in tabs { tab.set_frame_rate(10) }
  flick(tabs[0], 0, 5)
  wait(10s)
  expect cap_places(tabs[0]) == cap_places(tabs[1])
  for tab in tabs { expect hands(tab) == [5, 5] }

  old_table = layout(tabs[0])
  invite(tabs[1], "A real relative")
  expect layout(tabs[0]) == layout(tabs[1]) and layout(tabs[0]) != old_table
  for tab in tabs {
    expect prompt(tab) == "Town to flick" and cap_places(tab) == seat_places
  }

  flick(tabs[0], 0, 5)
  wait(10s)
  for tab in tabs {
    expect prompt(tab) == "Country to flick" and hands(tab) == [5, 6]
  }
}

fn saved_game(tab: BrowserTab) -> Game {
  save = tab.stored(:local, "dinner") else panic("nothing is saved")
  json.decode<Saved>(save).game else panic("no game is saved")
}

// Saves a game without telling this tab, as happens while a browser has it frozen.
fn save_unheard(tab: BrowserTab, game: Game) {
  tab.store(:local, "dinner", save_of(single_dinner(game)), is_heard: false)
}

fn shows(tab: BrowserTab, game: Game) -> Bool {
  cap_places(tab) == places_of(game.caps)
    and hands(tab) == [game.caps_left(:town), game.caps_left(:country)]
    and layout(tab) == game.dinner.plates.map(plate => some("translate({plate.at.x} {plate.at.y})"))
}

type Step = flick | flick_unheard | look_away | reload | new_dinner

test "whatever three tabs do, the save has every flick since the last new dinner, and all show it" {
  set_time_limit(120s)
  var rng = random.new(each(0..6))
  tabs = [open_game(seat_caps), open_tab("/"), open_tab("/")]
  for tab in tabs { tab.set_frame_rate(5) }
  var game = saved_game(tabs[0])
  for _ in 0..12 {
    tab = tabs[rng.below(3)]
    shot = Flick { angle: rng.between(-170, 170) * 5, power: rng.between(1, 40) }
    step = if rng.below(2) == 0 { Step.flick } else { Step.all[rng.below(Step.all.size)] }
    match step {
      :flick => {
        flick(tab, shot.angle, shot.power)
        game.play(shot)
      }
      // The tabs are then out of date, so their own flicks mustn't count.
      :flick_unheard => {
        game.play(shot)
        save_unheard(tab, game)
        for stale in tabs.filter(other => not shows(other, game)) { flick(stale, 0, 50) }
      }
      :look_away => {
        for other in tabs { other.hide() }
        game.play(shot)
        save_unheard(tab, game)
        for other in tabs { other.show() }
      }
      :reload => tab.reload()
      :new_dinner => {
        invite(tab, "A real relative")
        game = Game(saved_game(tab).dinner, :town)
      }
    }

    expect saved_game(tab) == game
    expect tabs.all(other => shows(other, game))
  }
}

test "a slide is dropped, with its news, if the next cap is flicked in another tab" {
  set_time_limit(120s)
  first = open_game(seat_caps)
  second = open_tab("/")
  for (tab, power) in [(first, "20"), (second, "5")] {
    tab.type("Power", power)
    tab.click("Flick")
  }

  expect prompt(first) == "Town to flick"
  wait(2s)
  for tab in [first, second] {
    expect cap_places(tab) == seat_places + ["660 600", "1700 600"]
  }

  expect first.count(css(".facts")) == 0 and second.count(css(".facts")) == 1
}

test "the computer's turn goes on in either tab, if the other is closed" {
  set_time_limit(120s)
  tabs = [open_game(seat_caps, guest: Relative.pip), open_tab("/")]
  for tab in tabs { tab.set_frame_rate(10) }
  flick(tabs[0], 0, 5)
  wait(each(0ms, 1s, 1700ms))
  closed = each(0, 1)
  tabs[closed].close()
  wait(10s)
  expect hands(tabs[1 - closed]) == [5, 5] and prompt(tabs[1 - closed]) == "Your flick"
}

test "the computer's aim is dropped if its turn has been taken, even unheard" {
  tab = open_game(seat_caps, turns_taken: 1, guest: Relative.pip)
  tab.set_frame_rate(10)
  expect becomes_true(5s, () => tab.count(css(".guide")) == 1)
  var game = saved_game(tab)
  game.play(Flick { angle: 0, power: 5 })
  save_unheard(tab, game)
  wait(5s)
  expect shows(tab, game) and saved_game(tab) == game
}

test "a rematch puts away the treaty in every tab" {
  first = open_game(raid, turns_taken: 12)
  second = open_tab("/")
  wait(2s)
  expect second.count(css("dialog")) == 1
  first.click(css("dialog button", text: "Rematch"))
  expect second.count(css("dialog")) == 0
  expect prompt(second) == "Country to flick" and shows(second, saved_game(first))
}

test "a tab that missed a rematch joins it, and doesn't start another" {
  tab = open_game(raid, turns_taken: 12)
  wait(2s)
  var game = single_dinner(saved_game(tab)).rematch(Dinner.lay(1)).game
  game.play(Flick { angle: 0, power: 5 })
  save_unheard(tab, game)
  tab.click(css("dialog button", text: "Rematch"))
  expect saved_game(tab) == game and shows(tab, game)
}

test "if two tabs flick at the same instant, both show the flick that stood" {
  tab = open_game(seat_caps)
  var theirs = saved_game(tab)
  theirs.play(Flick { angle: 0, power: 5 })
  tab.click("Flick")

  // The other tab hadn't heard of this flick, and its save comes second.
  tab.store(:local, "dinner", save_of(single_dinner(theirs)))
  wait(2s)
  expect shows(tab, theirs) and saved_game(tab) == theirs and tab.count(css(".facts")) == 0
}

test "a tab that can't save plays on and says so, until another tab saves a game" {
  set_time_limit(120s)
  first = open_game(seat_caps)
  second = open_tab("/")
  first.set_storage_full(true)
  flick(first, 0, 5)
  first.hide()
  first.show()
  flick(first, 0, 10)
  expect cap_places(first) == seat_places + ["300 600", "1580 600"]
    and cap_places(second) == seat_places
  expect first.has_text(css("body"), "couldn't be saved")

  first.set_storage_full(false)
  flick(second, 0, 20)
  expect cap_places(first) == seat_places + ["660 600"]
  flick(first, 0, 5)
  expect cap_places(second) == seat_places + ["660 600", "1700 600"]
}

test "a save that's erased or spoiled doesn't end the game that's on the table" {
  tab = open_game(raid, turns_taken: 2)
  tab.store(:local, "dinner", each(none, some("\{}"), some("nonsense")))
  drop_cap(tab)
  expect hands(tab) == [4, 5] and shows(tab, saved_game(tab))
}

test "a save that can't be opened is passed over, and the one before it isn't news afterwards" {
  tab = open_game(seat_caps)
  flick(tab, 0, 5)
  good = tab.stored(:local, "dinner")
  too_long = save_of(plain_series(:holidays, [:raid, :raid, :raid])).replace("holidays", "weekend")
  for save in [some(too_long), good] {
    tab.store(:local, "dinner", save)
    expect cap_places(tab) == seat_places + ["300 600"] and tab.count(css(".facts")) == 1
  }
}

test "tabs that were opened before anything was saved follow the first flick" {
  set_time_limit(120s)
  tabs = [open_tab("/"), open_tab("/")]
  tabs[0].click("Sound")
  flick(tabs[0], 0, 5)
  expect layout(tabs[1]) == layout(tabs[0]) and cap_places(tabs[1]) == seat_places + ["300 600"]
  expect tabs[1].texts(css(".player")) == ["You", "Uncle Norbert"]
}

// Tabs that hear of a flick together have their answers ready together, too soon to hear each
// other.
test "the computer makes the same flick in any tab that has the same game" {
  set_time_limit(120s)
  here = open_game(raid, turns_taken: 3, guest: Relative.pip)
  there = open_blank_tab(browser: "unheard")
  there.store(:local, "dinner", here.stored(:local, "dinner"))
  there.store(:local, "sound", "false")
  there.visit("/")

  // This tab has then had more thoughts than the other.
  there.reload()
  for tab in [here, there] { tab.set_frame_rate(10) }
  wait(10s)
  expect hands(here) == [4, 4] and saved_game(here) == saved_game(there)
}
