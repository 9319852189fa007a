// Keeping the names, and sharing them between tabs.
import test_tabs { css, open_tab, wait }
import ./helpers {
  cap_places, flick, give_name, hands, layout, name_ann_and_bob, open_game, players_shown,
  seat_places, type_name,
}
import ./rules/cloth { seat_caps }

with test_tabs

test "names last through a reload, and every tab shows them" {
  (first, second) = (open_game(seat_caps), open_tab("/"))
  name_ann_and_bob(first)
  first.reload()
  for tab in [first, second, open_tab("/")] { expect players_shown(tab) == ["Ann", "Bob"] }
}

test "two tabs that are asking at once each keep their name" {
  tabs = [open_game(seat_caps), open_tab("/")]
  type_name(tabs[0], :town, "Ann")
  type_name(tabs[1], :country, "Bob")
  for tab in tabs { tab.press("enter") }
  for tab in tabs { expect players_shown(tab) == ["Ann", "Bob"] }
}

test "a tab that missed a name doesn't undo it, and catches up when it's shown" {
  tab = open_game(seat_caps)
  tab.store(:local, "names", `{"country": "Bob"}`, is_heard: false)
  give_name(tab, :town, "Ann")
  expect players_shown(tab) == ["Ann", "Bob"]
  tab.hide()
  tab.store(:local, "names", `{"town": "Cy"}`, is_heard: false)
  tab.show()
  expect players_shown(tab) == ["Cy"]
}

test "a name that's given on a first visit saves no game, and leaves the table as it is" {
  tab = open_tab("/")
  table = layout(tab)
  give_name(tab, :town, "Ann")
  expect players_shown(tab) == ["Ann", "Uncle Norbert"] and layout(tab) == table
  expect tab.stored(:local, "dinner") is none
}

test "a name that's given in any tab while a cap slides leaves the slide and its news alone" {
  tabs = [open_game(seat_caps), open_tab("/")]
  tabs[0].type("Power", "20")
  tabs[0].click("Flick")
  give_name(tabs[each(0, 1)], :country, "Bob")
  expect tabs[0].is_visible("The border is moving…") and players_shown(tabs[0]) == ["Bob"]
  wait(2s)
  expect cap_places(tabs[0]) == seat_places + ["660 600"] and hands(tabs[0]) == [5, 6]
  expect tabs[0].count(css(".facts")) == 1
}

test "a tab that can't save a name shows it and says so, until another tab saves one" {
  (first, second) = (open_game(seat_caps), open_tab("/"))
  first.set_storage_full(true)
  name_ann_and_bob(first)
  first.hide()
  first.show()
  expect players_shown(first) == ["Ann", "Bob"] and players_shown(second) == []
  expect first.has_text(css("body"), "couldn't be saved")

  first.set_storage_full(false)
  give_name(second, :town, "Cy")
  expect players_shown(first) == ["Cy"]
}

test "names that are spoiled in the browser's storage don't touch the game" {
  tab = open_game(seat_caps)
  flick(tab, 0, 5)
  tab.store(:local, "names", each("nonsense", `{"town": 7}`))
  tab.reload()
  expect players_shown(tab) == [] and hands(tab) == [5, 6]
  name_ann_and_bob(tab)
  expect players_shown(tab) == ["Ann", "Bob"]
}
