// Rereading the earlier treaties of a match.
import test_tabs { BrowserTab, css, open_tab, wait }
import ./ending/ledger { ledger_rows }
import ./helpers { cap_places, drop_caps, flick, go_on, hands, invite, open_match }
import ./rules/computer { Relative }

with test_tabs

fn reread(tab: BrowserTab, entry: Str) {
  tab.click("Earlier treaties")
  tab.click(entry)
}

const first = "Dinner 1: Country prevails, 3 to 0"

fn ways_on(tab: BrowserTab, within: Str) -> List<Text> {
  tab.texts(css("{within} button")).filter(label => label is "Next dinner" | "Rematch")
}

test "each earlier treaty has its own map, worths and standings, and reading it changes nothing" {
  tab = open_match(:holidays, [:raid, :quiet, :towns_nudge], turns_taken: 1)
  (caps, save) = (cap_places(tab), tab.stored(:local, "dinner"))
  for _ in 0..2 {
    reread(tab, first)
    expect tab.texts(css(".outcome")) == ["Country prevails, 3 to 0"] and ways_on(tab, "body") == []
    expect tab.count(css(".annex .pin.stranded")) == 9 and tab.count(css(".annex .cap")) == 4
    expect not tab.texts(css(".article li")).any(entry => entry.contains("leftover"))
    expect ledger_rows(tab) == ["Dinner 1: 0, 3", "Totals: 0, 3"]
    tab.click("See the table")

    reread(tab, "Dinner 2: Town prevails, 14 to 12")
    expect tab.texts(css(".outcome")) == ["Town prevails, 14 to 12"]
    expect tab.texts(css(".article.neutral li")) == ["Roast turkey (leftover, worth 6)"]
    expect ledger_rows(tab) == ["Dinner 1: 0, 3", "Dinner 2: 14, 12", "Totals: 14, 15"]
    tab.press("escape")

    expect tab.count(css("dialog")) == 0 and tab.is_focused("Earlier treaties")
    expect cap_places(tab) == caps and tab.is_visible("Country to flick")
    expect tab.stored(:local, "dinner") == save
    tab.reload()
  }
}

// The open treaty's words, its copied text, and where its map has the border and the pie.
fn impression(tab: BrowserTab) -> List<Text?> {
  tab.click("Copy the text")
  [
    tab.texts(css(".terms"))[0],
    tab.copied(),
    tab.attribute(css(".annex .border"), "d"),
    tab.attribute(css(".annex .pin:nth-of-type(2)"), "transform"),
  ]
}

test "a treaty reads and copies as it was signed, after the match has ended on another table" {
  set_time_limit(120s)
  tab = open_match(:holidays, [:quiet, :raid])
  tab.set_frame_rate(10)
  wait(2s)
  signed = impression(tab)
  tab.click("See the table")
  for _ in 0..2 {
    go_on(tab, "Next dinner")
    drop_caps(tab, 12)
  }

  wait(2s)
  for i, part in impression(tab) { expect part != signed[i] }
  tab.click("See the table")
  reread(tab, "Dinner 2: Country prevails, 3 to 0")
  expect impression(tab) == signed and ways_on(tab, "dialog") == []
}

test "an earlier treaty doesn't count as the current one, which waits until it's put away" {
  tab = open_match(:holidays, [:raid, :raid, :quiet], turns_taken: 11, guest: Relative.pip)
  tab.set_frame_rate(10)
  reread(tab, first)
  wait(10s)
  expect hands(tab) == [0, 0] and tab.texts(css(".occasion")) == ["Dinner 1 of 4"]
  tab.click("See the table")
  expect ways_on(tab, "body") == []
  wait(2s)
  expect tab.texts(css(".occasion")) == ["Dinner 3 of 4"]
    and ways_on(tab, "dialog") == ["Next dinner"]
}

test "an earlier treaty stays out while another tab plays on, and goes with its match" {
  (reader, player) = (open_match(:holidays, [:raid, :quiet]), open_tab("/"))
  reread(reader, first)
  go_on(player, "Next dinner")
  flick(player, 0, 5)
  expect hands(reader) == [5, 6] and reader.texts(css(".occasion")) == ["Dinner 1 of 4"]
  invite(player, "A real relative")
  expect reader.count(css("dialog")) == 0 and not reader.is_visible("Earlier treaties")
}
