// Starting a match, going from one dinner to the next, and saving it.
import test_tabs { BrowserTab, becomes_true, css, open_tab, wait }
import ./helpers {
  cap_places, drop_cap, drop_caps, go_on, hands, layout, open_match, open_save, seat_places,
}
import ./rules/computer { Relative }
import ./rules/series { plain_series }
import ./save_format { SaveForm, save_of }

with test_tabs

// Opens New dinner, and returns the choices that it offers first.
fn offered(tab: BrowserTab) -> List<Text> {
  tab.click("New dinner")
  tab.texts(css("input:checked + span b"))
}

test "a first visit and a save from before matches are of one dinner, and New dinner offers the current length" {
  expect offered(open_tab("/")) == ["Uncle Norbert", "One dinner"]
  begun = plain_series(:one_dinner, [:raid], turns_taken: 2)
  tab = open_save(save_of(begun, guest: Relative.pip, form: :before_matches))
  expect hands(tab) == [5, 5] and offered(tab) == ["Cousin Pip", "One dinner"]
  length = each("A weekend", "The holidays")
  tab.click(css("label b", text: length))
  tab.click("Lay the table")
  tab.reload()
  expect tab.is_visible("Your flick") and offered(tab) == ["Cousin Pip", length]
}

test "the families take turns to open the holidays' dinners, and play each table twice" {
  set_time_limit(120s)
  tab = open_match(:holidays, [:raid])
  tab.set_frame_rate(10)
  var tables: List<List<Text?>> = [layout(tab)]
  for opener in ["Country", "Town", "Country"] {
    go_on(tab, "Next dinner")
    tab.reload()
    expect tab.is_visible("{opener} to flick")
      and cap_places(tab) == seat_places
      and hands(tab) == [6, 6]
    tables.push(layout(tab))
    drop_caps(tab, 12)
  }

  expect tables[0] == tables[1] and tables[1] != tables[2] and tables[2] == tables[3]

  // Country opened the last dinner, but Town opened the match.
  go_on(tab, "Rematch")
  expect tab.is_visible("Country to flick") and not tables.has(layout(tab))
  expect offered(tab) == ["A real relative", "The holidays"]
}

test "a double click or a repeated Enter on Next dinner starts one dinner, and spends no cap" {
  set_time_limit(120s)
  tab = open_match(:holidays, [:quiet], turns_taken: 11)
  table = layout(tab)
  drop_cap(tab)
  wait(2s)
  is_from_treaty = each(false, true)
  if not is_from_treaty { tab.click("See the table") }
  wait(1s)
  expect tab.count(css("button", text: "Rematch")) == 0
  button = css(if is_from_treaty { "dialog button" } else { ".afters button" }, text: "Next dinner")
  if each(false, true) {
    tab.double_click(button)
  } else {
    tab.focus(button)
    for _ in 0..3 { tab.press("enter") }
  }

  wait(2s)
  expect tab.is_visible("Country to flick") and hands(tab) == [6, 6] and layout(tab) == table
}

test "Next dinner waits for this dinner's treaty, even if it's just like one that was shown" {
  tab = open_match(:holidays, [:raid])
  wait(2s)
  tab.store(:local, "dinner", save_of(plain_series(:holidays, [:raid, :raid, :raid])))
  expect tab.count(css("button", text: "Next dinner")) == 0
  wait(2s)
  expect tab.count(css("button", text: "Next dinner")) == 2
  tab.reload()
  expect tab.count(css("button", text: "Next dinner")) == 0
}

test "New dinner warns until the match is over, even between dinners" {
  tab = match each(0..3) {
    0 => open_match(:weekend, [:raid])
    1 => open_match(:weekend, [:raid, :quiet], turns_taken: 0)
    else => open_match(:weekend, [:raid, :quiet], turns_taken: 11)
  }

  tab.click("New dinner")
  expect tab.has_text(css(".caution"), "This match isn’t finished.")
  ended = open_match(:weekend, [:raid, :quiet])
  ended.click("New dinner")
  expect ended.count(css(".caution")) == 0
}

test "the computer opens the second dinner" {
  tab = open_match(:weekend, [:raid], guest: Relative.pip)
  tab.set_frame_rate(10)
  go_on(tab, "Next dinner")
  expect becomes_true(10s, () => tab.is_visible("Your flick"))
  expect hands(tab) == [6, 5]
}

test "a saved match with too many dinners gives way to a single fresh one" {
  form = each(SaveForm.before_names, SaveForm.today)
  save = save_of(plain_series(:holidays, [:raid, :raid, :raid]), form: form)
  tab = open_save(save.replace("holidays", "weekend"))
  expect cap_places(tab) == seat_places and offered(tab)[1] == "One dinner"
}
