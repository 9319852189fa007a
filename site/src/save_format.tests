import json
import test_tabs { css, wait }
import ./helpers {
  cap_places, drop_cap, flick, give_name, hands, open_match, open_save, places_of, seat_places,
  tally,
}
import ./rules/cloth { raid }
import ./rules/game { off_the_table }
import ./rules/series { plain_series }

with test_tabs

// Every form that the page has ever saved a match in. People's browsers may have any of them.
pub type SaveForm = before_opponents | before_matches | before_names | today

// These are written out, so that a change to `Saved` can't change them too. An older form leaves
// out what it had no place for.
pub fn save_of(series: Series, guest: Relative? = none, form: SaveForm = :today) -> Text {
  (game, length, earlier) = (series.game, series.length, series.earlier)
  match form {
    :before_opponents => json.fill(`{"game": ?}`, game)
    :before_matches => json.fill(`{"game": ?, "opponent": ?}`, game, guest)
    :before_names => json.fill(
      `{"game": ?, "opponent": ?, "length": ?, "earlier": ?}`,
      game,
      guest,
      length,
      earlier,
    )
    :today => json.fill(
      `{"game": ?, "opponent": ?, "length": ?, "earlier": ?, "signers": ?}`,
      game,
      guest,
      length,
      earlier,
      series.signers,
    )
  }
}

test "today's form is the one that the page writes" {
  tab = open_match(:weekend, [:raid, :quiet], turns_taken: 11, guest: Relative.pip)
  tab.set_frame_rate(10)
  give_name(tab, :town, "Ann")
  drop_cap(tab)
  var series = plain_series(:weekend, [:raid, :quiet], turns_taken: 11)
  series.play(off_the_table, Names { town: "Ann", country: "Cousin Pip" })
  expect tab.stored(:local, "dinner") == save_of(series, guest: Relative.pip)
}

type Arrival = opened | heard | unheard

test "a save in each form opens, or is followed from another tab, with all that the form had" {
  set_time_limit(120s)
  (form, opponent, standing) = each(
    (SaveForm.before_opponents, "", ""),
    (SaveForm.before_matches, "Cousin Pip", ""),
    (SaveForm.before_names, "Cousin Pip", "Dinner 3 of 4. Totals: Town 14, Country 15"),
    (SaveForm.today, "Cousin Pip", "Dinner 3 of 4. Totals: Town 14, Country 15"),
  )
  series = plain_series(:holidays, [:raid, :quiet, :raid], turns_taken: 2)
  save = save_of(series, guest: Relative.pip, form: form)
  arrival = each(Arrival.all)
  tab = if arrival == :opened {
    open_save(save)
  } else {
    open_match(:weekend, [:quiet], turns_taken: 0)
  }

  if arrival != :opened {
    tab.store(:local, "dinner", save, is_heard: arrival == :heard)
  }

  // A flick in a tab that's behind only brings it up to date.
  if arrival == :unheard { flick(tab, 0, 5) }
  expect cap_places(tab) == places_of(raid) and hands(tab) == [5, 5]
  expect tab.texts(css(".country .player")).join("") == opponent and tally(tab) == standing
  drop_cap(tab)
  tab.reload()
  expect hands(tab) == [4, 5] and tally(tab) == standing
}

test "a finished dinner that was saved in an older form has its treaty, signed by no names" {
  form = each(SaveForm.before_opponents, SaveForm.before_matches, SaveForm.before_names)
  tab = open_save(save_of(plain_series(:one_dinner, [:raid]), guest: Relative.pip, form: form))
  wait(2s)
  expect tab.texts(css(".outcome")) == ["Country prevails, 3 to 0"]
  expect tab.texts(css(".signature > span")) == ["Town", "Country"]
  tab.click(css("dialog button", text: "Rematch"))
  expect cap_places(tab) == seat_places and hands(tab) == [6, 6]
}

test "a saved game that breaks the rules gives way to a fresh one, in any form" {
  save = save_of(plain_series(:one_dinner, [:raid]), form: each(SaveForm.all))
  expect cap_places(open_save(save)).size == 4

  // There's no 13th turn, and after the first, Country can't have flicked its second cap.
  for turns in [13, 1] {
    spoiled = save.replace(`"turns_taken":12`, "\"turns_taken\":{turns}")
    expect cap_places(open_save(spoiled)) == seat_places
  }
}
