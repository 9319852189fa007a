import test_tabs { BrowserTab, css, wait }
import ../helpers { open_game, open_match, start_drop }
import ../rules/cloth { raid }

with test_tabs

// The rows of the treaty's standings, such as "Dinner 1: 0, 3".
pub fn ledger_rows(tab: BrowserTab) -> List<Text> {
  tab.texts(css(".ledger tbody tr > *")).chunks(3).map(row => "{row[0]}: {row[1]}, {row[2]}")
}

// What the page and then the treaty say of the whole match.
fn announcements(tab: BrowserTab) -> List<Text> {
  tab.texts(css(".tally .result, .proclamation h3"))
}

test "a single dinner's treaty says nothing of a match" {
  tab = open_game(raid, turns_taken: 12)
  tab.click("Read the treaty")
  expect tab.count(css(".ledger, .occasion, .proclamation, .adjournment")) == 0
}

test "a treaty between dinners has the standings so far, and no result for the match" {
  tab = open_match(:weekend, [:quiet])
  wait(2s)
  expect tab.texts(css(".occasion, .outcome")) == ["Dinner 1 of 2", "Honors are even, at 9 each"]
  expect ledger_rows(tab) == ["Dinner 1: 9, 9", "Totals: 9, 9"]
  expect announcements(tab) == [] and tab.count(css(".adjournment")) == 1
}

test "the last treaty has a row for every dinner" {
  tab = open_match(:holidays, [:raid, :quiet, :towns_nudge, :countrys_nudge])
  wait(2s)
  expect ledger_rows(tab) == [
    "Dinner 1: 0, 3", "Dinner 2: 14, 12", "Dinner 3: 17, 8", "Dinner 4: 8, 15", "Totals: 39, 38",
  ]
}

fn expect_results(tab: BrowserTab, of_dinner: Text, of_match: Text) {
  wait(2s)
  expect tab.texts(css(".prompt, .outcome")) == [of_dinner, of_dinner]
  expect announcements(tab) == [of_match, of_match]
  expect tab.texts(css(".primary")) == ["Rematch", "Rematch"]
  tab.close()
}

test "the page and the last treaty announce the match's result, apart from the dinner's" {
  expect_results(
    open_match(:weekend, [:quiet, :countrys_nudge]),
    "Country prevails, 16 to 8",
    "Country takes the match, 25 to 17",
  )
  expect_results(
    open_match(:weekend, [:raid, :raid]),
    "Country prevails, 3 to 0",
    "Country takes the match, 6 to 0",
  )
  expect_results(
    open_match(:holidays, [:raid, :quiet, :towns_nudge, :countrys_nudge]),
    "Country prevails, 15 to 8",
    "Town takes the match, 39 to 38",
  )
  expect_results(
    open_match(:holidays, [:raid, :towns_nudge, :raid, :raid]),
    "Country prevails, 3 to 0",
    "Town takes the match, 22 to 19",
  )
  expect_results(
    open_match(:weekend, [:towns_nudge, :countrys_nudge]),
    "Country prevails, 15 to 8",
    "The match leaves honors even, at 23 each",
  )
}

test "the match's result isn't given away while its last cap slides" {
  tab = open_match(:weekend, [:raid, :raid], turns_taken: 11)
  start_drop(tab)
  wait(300ms)
  expect announcements(tab) == []
  wait(700ms)
  expect announcements(tab) == ["Country takes the match, 6 to 0"]
}

test "the last treaty is copied with its leftovers, its standings and the match's result" {
  tab = open_match(:weekend, [:quiet, :countrys_nudge])
  wait(2s)
  tab.click("Copy the text")
  expect tab.copied() == """
    The Treaty of Sunday Dinner
    Dinner 2 of 2
    Country prevails, 16 to 8.

    I. Won by Town, for 8 points: Cherry pie, Mashed potatoes, Bread rolls, Gravy. To be held in perpetuity, leftovers included.
    II. Won by Country, for 16 points: Roast turkey (leftover, worth 6), Chocolate cake, Sweet corn, Deviled eggs, Cranberry sauce, Peas, Sprouts. To have and to hold, with no remarks about portions.
    Town shall do the washing-up, and be gracious about it.

    The standings
    Dinner 1: Town 9, Country 9
    Dinner 2: Town 8, Country 16
    Totals: Town 17, Country 25
    Country takes the match, 25 to 17. Country shall have the head of the table and the good chair, and may bring this up at weddings. Town shall say that it was only a game.
    """
}
