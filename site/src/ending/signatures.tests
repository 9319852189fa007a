// Who signs a treaty, on the parchment and in its copied text.
import test_tabs { BrowserTab, css, open_tab, wait }
import ../helpers {
  drop_caps, give_name, hands, name_ann_and_bob, open_game, open_match, open_save, players_shown,
  tally,
}
import ../rules/cloth { raid, seat_caps }
import ../rules/computer { Relative }
import ../rules/series { plain_series }
import ../save_format { save_of }

with test_tabs

fn signatures(tab: BrowserTab) -> List<Text> { tab.texts(css(".signature > span")) }

fn copied_text(tab: BrowserTab) -> Text {
  tab.click(css("dialog .choices .ghost"))
  tab.copied() else panic("nothing was copied")
}

// Drops the last cap, and waits for the treaty.
fn finish(tab: BrowserTab) {
  drop_caps(tab, 1)
  wait(2s)
}

const ann_and_bob: List<Text> = ["Ann, for Town", "Bob, for Country"]

test "Ann and Bob play a dinner, and both sign" {
  set_time_limit(120s)
  tab = open_game(seat_caps)
  name_ann_and_bob(tab)
  expect tab.texts(css(".prompt")) == ["Ann to flick"]
  drop_caps(tab, 11)
  expect tab.texts(css(".prompt")) == ["Bob has the last cap"]
  finish(tab)
  expect tab.texts(css(".outcome")) == ["Honors are even, at 9 each"]
  expect signatures(tab) == ann_and_bob
  expect copied_text(tab).ends_with("shall dry.\n\nSigned: Ann, for Town\nSigned: Bob, for Country")
}

test "a family with no name signs as itself, and has no line in the copied text" {
  tab = open_game(raid, turns_taken: 11)
  finish(tab)
  expect signatures(tab) == ["Town", "Country"]
  nameless = copied_text(tab)
  expect nameless.ends_with("and be gracious about it.")

  named = open_game(raid, turns_taken: 11)
  give_name(named, :town, "Ann")
  finish(named)
  expect named.texts(css(".outcome")) == ["Country prevails, 3 to 0"]
  expect signatures(named) == ["Ann, for Town", "Country"]
  expect named.texts(css(".signature small")) == ["under protest", "with some smugness"]
  expect copied_text(named) == "{nameless}\n\nSigned: Ann, for Town"
}

test "the computer's relative signs for Country, and still does after a reload" {
  (guest, name) = each((Relative.norbert, "Uncle Norbert"), (Relative.agatha, "Great-Aunt Agatha"))
  set_time_limit(120s)
  name_ann_and_bob(open_game(seat_caps))
  tab = open_game(raid, turns_taken: 11, guest: guest)
  tab.set_frame_rate(20)
  wait(15s)
  tab.reload()
  wait(2s)
  expect signatures(tab) == ["Ann, for Town", "{name}, for Country"]
  expect copied_text(tab).ends_with("\nSigned: Ann, for Town\nSigned: {name}, for Country")
}

test "a name is shown everywhere as the plain text that was typed" {
  name = each("<b>Zoë</b> & Al", "&amp; \{0} %s \\n\"", "שרה!")
  tab = open_game(raid, turns_taken: 11)
  give_name(tab, :country, name)
  expect players_shown(tab) == [name] and tab.texts(css(".prompt")) == ["{name} has the last cap"]
  finish(tab)
  expect signatures(tab) == ["Town", "{name}, for Country"]
  expect tab.texts(css("bdi")) == [name, name] and tab.count(css("bdi *")) == 0
  expect copied_text(tab).ends_with("\nSigned: {name}, for Country")
}

test "names last through a weekend and its rematch, and sign both of its treaties" {
  set_time_limit(120s)
  tab = open_match(:weekend, [:quiet], turns_taken: 0)
  name_ann_and_bob(tab)
  for button in ["Next dinner", "Rematch"] {
    drop_caps(tab, 11)
    finish(tab)
    expect signatures(tab) == ann_and_bob
    expect copied_text(tab).ends_with(".\n\nSigned: Ann, for Town\nSigned: Bob, for Country")
    tab.click(css("dialog button", text: button))
    expect tab.texts(css(".prompt")) == ["Bob to flick"] and players_shown(tab) == ["Ann", "Bob"]
  }
}

test "a signed treaty keeps its names in every tab, whatever the players are called later" {
  set_time_limit(120s)
  tab = open_match(:weekend, [:raid], turns_taken: 11)
  name_ann_and_bob(tab)
  finish(tab)
  signed = copied_text(tab)
  tab.click("See the table")
  give_name(tab, :town, "")
  give_name(tab, :country, "Robert")
  expect tab.count(css("dialog")) == 0 and tab.is_visible("Next dinner")
  tab.click("Read the treaty")
  expect signatures(tab) == ann_and_bob and copied_text(tab) == signed
  tab.click(css("dialog button", text: "Next dinner"))
  drop_caps(tab, 12)
  for reader in [tab, open_tab("/")] {
    wait(2s)
    expect signatures(reader) == ["Town", "Robert, for Country"]
    reader.click("See the table")
    reader.click("Earlier treaties")
    reader.click("Dinner 1: Country prevails, 3 to 0")
    expect signatures(reader) == ann_and_bob and copied_text(reader) == signed
  }
}

test "a treaty has the names that were saved when its last cap was flicked, even unheard" {
  tab = open_game(raid, turns_taken: 11)
  tab.store(:local, "names", `{"town": "Ann"}`, is_heard: false)
  tab.click("Flick")
  give_name(tab, :country, "Bob")
  expect tab.is_visible("The border is moving…")
  wait(5s)
  expect signatures(tab) == ["Ann, for Town", "Country"]
}

test "a match from before there were names opens as it was, and its treaties stay as signed" {
  series = plain_series(:holidays, [:raid, :towns_nudge], turns_taken: 11)
  tab = open_save(save_of(series, form: :before_names))
  expect not (tab.stored(:local, "dinner") else "signers").contains("signers")
  expect tally(tab) == "Dinner 2 of 4. Totals: Town 0, Country 3" and hands(tab) == [1, 0]
  expect players_shown(tab) == [] and tab.texts(css(".prompt")) == ["Town has the last cap"]
  expect tab.count(css(".caps .cap")) == 3
  name_ann_and_bob(tab)
  finish(tab)
  expect signatures(tab) == ann_and_bob
  tab.click("See the table")
  tab.click("Earlier treaties")
  tab.click("Dinner 1: Country prevails, 3 to 0")
  expect signatures(tab) == ["Town", "Country"] and not copied_text(tab).contains("Signed")
}

test "a name that can't be seen is no name, on the plaque, in the prompt or on the treaty" {
  set_time_limit(120s)
  tab = open_game(seat_caps)
  give_name(tab, :town, "Ann")
  give_name(tab, :town, each("\u{200b}", "\u{200b} \u{2060}"))
  expect tab.texts(css(".town .rename i")) == ["Add your name"]
  expect tab.texts(css(".prompt")) == ["Town to flick"]
  drop_caps(tab, 11)
  finish(tab)
  expect signatures(tab) == ["Town", "Country"] and not copied_text(tab).contains("Signed")
}
