import test_tabs { css, open_tab, wait }
import ./helpers { open_match }

with test_tabs

test "the table starts with a cap on each seat, and the border down the middle" {
  tab = open_tab("/")
  expect tab.attribute(css(".caps .cap.town"), "transform") == "translate(60 600)"
  expect tab.attribute(css(".caps .cap.country"), "transform") == "translate(1940 600)"
  expect tab.attribute(css(".border"), "d") == "M1000,0 1000,1200"
  expect tab.attribute(css(".joined.town"), "d") == "M0,0 1000,0 1000,1200 0,1200Z"
}

test "each family starts with five dishes, and the turkey is neutral" {
  tab = open_tab("/")
  expect tab.count(css(".dish.won.town")) == 5 and tab.count(css(".dish.won.country")) == 5
  expect tab.texts(css("#dish-turkey.neutral .flag")) == ["5"]
}

test "README.md's first turn goes as it says" {
  tab = open_tab("/")

  // Nothing is saved yet, so each reload lays another table.
  for _ in 0..each(0..4) { tab.reload() }
  turkey = css(".menu li:first-child .standing")
  expect tab.texts(turkey) == ["Neutral"] and tab.texts(css(".reading"))[0] == "straight"
  tab.type("Power", "5")
  tab.click("Flick")
  wait(1s)
  expect tab.texts(css(".facts"))[0].starts_with("Town takes the turkey")
  expect tab.texts(turkey) == ["Town"] and tab.is_visible("Uncle Norbert is taking aim…")
}

test "no order of clicks, keys and reloads breaks the page" {
  set_time_limit(120s)
  tab = open_tab("/")
  tab.set_frame_rate(10)
  tab.run_random_steps(60)
}

test "nor does any break it in the middle of a match" {
  set_time_limit(120s)
  tab = open_match(:holidays, [:raid, :quiet, :raid], turns_taken: 11)
  tab.set_frame_rate(10)
  tab.run_random_steps(60)
}
