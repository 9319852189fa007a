// Giving a name, and seeing it on the plaque.
import test_tabs { css, open_tab, role, wait }
import ./helpers {
  cap_places, flick, give_name, hands, invite, name_ann_and_bob, open_game, players_shown,
  seat_places, type_name,
}
import ./rules/cloth { raid, seat_caps }
import ./rules/computer { Relative }

with test_tabs

test "the plaques show the names at once, under Town and Country" {
  tab = open_game(seat_caps)
  expect players_shown(tab) == [] and tab.count(css(".rename i", text: "Add your name")) == 2
  name_ann_and_bob(tab)
  expect tab.texts(css(".plaque h2")) == ["Town", "Country"] and tab.count(css("dialog")) == 0
  expect players_shown(tab) == ["Ann", "Bob"]
  give_name(tab, :country, "Ann")
  expect players_shown(tab) == ["Ann", "Ann"]
}

type Press = click | double_click | tap | enter | space

test "a mouse, a finger or a key asks for the name, and its field has the focus" {
  set_time_limit(120s)
  tab = open_game(seat_caps)
  button = role(:button, "Country’s player: Add your name")
  press = each(Press.all)
  match press {
    :click => tab.click(css(".country .score"))
    :double_click => tab.double_click(css(".country .score"))
    :tap => tab.tap(css(".country .hand"))
    :enter => tab.press_in(button, "enter")
    :space => tab.press_in(button, "space")
  }

  wait(1s)
  expect tab.is_visible("Who is playing for Country?") and tab.is_focused("Name")
  expect tab.value("Name") == ""
  tab.type("Name", "Bob")
  tab.click("Keep the name")
  expect tab.texts(css(".country .player")) == ["Bob"]
  if press is :enter | :space { expect tab.is_focused(css(".country .rename")) }
}

test "Escape and Cancel leave a name, a blank one removes it, and none of them touches the game" {
  tab = open_game(seat_caps)
  flick(tab, 0, 5)
  save = tab.stored(:local, "dinner")
  for (typed, key, shown) in [
    ("Bob", "enter", "Bob"), ("Robert", "escape", "Bob"), ("Robert", "Cancel", "Bob"),
    ("   ", "enter", ""),
  ] {
    type_name(tab, :country, typed)
    if key == "Cancel" { tab.click(key) } else { tab.press(key) }
    expect players_shown(tab).join("") == shown and tab.count(css("dialog")) == 0
    expect cap_places(tab) == seat_places + ["300 600"] and tab.texts(css(".score")) == ["15", "8"]
    expect hands(tab) == [5, 6] and tab.stored(:local, "dinner") == save
  }
}

test "a name of seventeen characters is refused with the reason, and the old one stays" {
  tab = open_game(seat_caps)
  give_name(tab, :town, "Grandma Winifred")
  give_name(tab, :town, "Grandma Winifreda")
  expect tab.texts(css(".refusal")) == ["A name can have at most 16 characters, and that has 17."]
  expect players_shown(tab) == ["Grandma Winifred"] and tab.value("Name") == "Grandma Winifreda"
  tab.press("escape")
  tab.click(css(".plaque.town"))
  expect tab.value("Name") == "Grandma Winifred" and tab.count(css(".refusal")) == 0
}

test "a saved name is trimmed only when it's given again, and a click outside gives none" {
  set_time_limit(120s)
  tab = open_game(seat_caps)
  tab.store(:local, "names", "\{\"town\": \"\u{200b}Ann\"}")
  tab.reload()
  expect players_shown(tab) == ["\u{200b}Ann"]
  tab.click(css(".plaque.town h2"))
  tab.press("enter")
  expect players_shown(tab) == ["Ann"]

  // The pointer is left over the table, and clear of the question.
  tab.point_at(css(".stage"), 150.0, 150.0)
  tab.press_in(css(".town .rename"), "enter")
  tab.type("Name", "Zed")
  wait(1s)
  tab.pointer_down()
  tab.pointer_up()
  expect tab.count(css("dialog")) == 0 and players_shown(tab) == ["Ann"] and hands(tab) == [6, 6]
}

test "the computer's relative can't be renamed, and Country's player's name is kept meanwhile" {
  tab = open_game(seat_caps)
  name_ann_and_bob(tab)
  invite(tab, "Uncle Norbert")
  tab.reload()
  expect players_shown(tab) == ["Ann", "Uncle Norbert"] and tab.is_visible("Your flick")
  tab.click(css(".plaque.country"))
  expect tab.count(css("dialog, .country .rename")) == 0
  give_name(tab, :town, "")
  expect players_shown(tab) == ["You", "Uncle Norbert"]
  invite(tab, "A real relative")
  expect players_shown(tab) == ["Bob"]
}

test "a name that's typed while another tab invites the computer is kept for next time" {
  (tab, other) = (open_game(seat_caps), open_tab("/"))
  type_name(tab, :country, "Bob")
  invite(other, "Cousin Pip")
  tab.press("enter")
  expect players_shown(tab) == ["You", "Cousin Pip"]
  invite(other, "A real relative")
  expect players_shown(tab) == ["Bob"]
}

test "if the dinner ends while a name is being typed, its treaty waits" {
  set_time_limit(120s)
  tab = open_game(raid, turns_taken: 11, guest: Relative.pip)
  tab.set_frame_rate(10)
  type_name(tab, :town, "Ann")
  wait(10s)
  expect hands(tab) == [0, 0] and tab.count(css("dialog")) == 1
  expect tab.is_focused("Name") and tab.value("Name") == "Ann"
  tab.press(each("enter", "escape"))
  expect tab.count(css("button", text: "Rematch")) == 0
  wait(2s)
  expect tab.count(css(".parchment")) == 1
}

test "a repeated Enter on a name doesn't reach Flick, even if that had the focus before" {
  set_time_limit(120s)
  tab = open_game(seat_caps)
  tab.focus("Flick")
  if each(false, true) { tab.tap(css(".town h2")) } else { tab.click(css(".town h2")) }
  tab.type("Name", "Ann")
  for _ in 0..3 {
    tab.press("enter")
    wait(300ms)
  }

  expect players_shown(tab) == ["Ann"] and hands(tab) == [6, 6]
}
