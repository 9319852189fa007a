import random
import test_tabs { BoundingBox, BrowserTab, becomes_true, css, wait }
import ./helpers {
  cap_places, drop_cap, flick, give_name, move_to_phone, open_game, open_match, scrolled,
  seat_places,
}
import ./rules/cloth { Cap, Family, country, raid, seat_caps, town }
import ./rules/computer { Relative }
import ./rules/series { Length }

with test_tabs

test "on a phone Town sits at the bottom, and a pull down and left goes up and right" {
  tab = open_game(seat_caps)
  tab.resize(390, 800)
  stage = tab.bounding_box(css(".stage"))
  town = tab.bounding_box(css(".caps .cap.town"))
  expect town.y > stage.y + stage.height * 0.8 and town.y < 800.0

  // This is 90 mm, for a power of 10, at the angle of a 3-4-5 triangle.
  scale = stage.height / 2380.0
  tab.point_at(css(".stage"), 200.0, 200.0)
  tab.pointer_down()
  tab.point_at(css(".stage"), 200.0 - 54.0 * scale, 200.0 + 72.0 * scale)
  tab.pointer_up()
  wait(700ms)
  expect cap_places(tab) == seat_places + ["372 744"]
  flicked = tab.bounding_box(css(".caps .cap:last-child"))
  expect flicked.x > town.x and flicked.y < town.y
}

test "the page and the treaty fit small screens" {
  set_time_limit(120s)
  (width, height) = each((320, 640), (844, 390), (768, 1024))
  tab = open_game(seat_caps)
  tab.resize(width, height)
  expect not tab.overflows_horizontally(css("html"))
  stage = tab.bounding_box(css(".stage"))
  expect stage.y + stage.height <= F64(height)

  ended = open_game(seat_caps, turns_taken: 12)
  ended.resize(width, height)
  ended.click("Read the treaty")
  wait(2s)
  expect not ended.overflows_horizontally(css("dialog, .pane"))
}

fn bottom(box: BoundingBox) -> F64 { box.y + box.height }

test "the treaty's buttons stay on a phone's screen, while each dish and the map scroll into view" {
  set_time_limit(120s)
  (width, height) = each((390, 800), (320, 640), (800, 390), (568, 320))
  tab = open_game(raid, turns_taken: 12)
  tab.resize(width, height)
  tab.click("Read the treaty")
  buttons = tab.bounding_boxes(css("dialog button"))
  pane = tab.bounding_box(css(".pane"))
  expect buttons.size == 3 and pane.y >= 0.0
  for box in buttons {
    expect box.x >= 0.0 and box.x + box.width <= F64(width)
    expect box.y >= bottom(pane) and bottom(box) <= F64(height)
  }

  // The hint is in view while there's more, and ends up below the text, where it's clipped off.
  wait(2s)
  hint = tab.bounding_box(css(".more"))
  expect (bottom(hint) - bottom(pane)).abs() < 1.0
    and hint.overlaps(tab.bounding_box(css(".terms")))
  var seen = Set<Int>()
  for _ in 0..30 {
    for i, box in tab.bounding_boxes(css(".article li, .annex > svg")) {
      if box.y >= pane.y and bottom(box) <= hint.y { seen.add(i) }
    }

    tab.scroll_by(css(".pane"), 0.0, pane.height / 8.0)
  }

  expect seen.size == 12 and tab.bounding_boxes(css("dialog button")) == buttons
  expect bottom(tab.bounding_box(css(".terms"))) <= hint.y + 1.0
}

const before_longest_news: List<Cap> = [
  country(1940, 600), town(98, 646), country(881, 1175), town(1378, 367), country(581, 340),
]

// This is the longest news of 720,000 random flicks, under the computer's longest prompt.
fn open_longest_news() -> BrowserTab {
  tab = open_game(before_longest_news, turns_taken: 8, guest: Relative.agatha)
  tab.set_frame_rate(10)
  flick(tab, 85, 85)
  expect tab.texts(css(".prompt")) == ["Great-Aunt Agatha is taking aim…"]
  expect tab.texts(css(".news"))[0].size > 200
  tab
}

test "on a tablet, the prompt isn't printed over the title" {
  set_time_limit(120s)
  tab = open_longest_news()
  tab.resize(1024, 768)
  expect not tab.bounding_box(css(".prompt")).overlaps(tab.bounding_box(css("h1")))
}

const widest_name = "W".repeat(16)

fn give_widest_names(tab: BrowserTab) {
  for family in Family.all { give_name(tab, family, widest_name) }
}

fn open_longest_news_with_widest_names() -> BrowserTab {
  tab = open_game(before_longest_news, turns_taken: 10)
  tab.set_frame_rate(10)
  give_widest_names(tab)
  flick(tab, 85, 85)
  expect tab.texts(css(".prompt")) == ["{widest_name} has the last cap"]
  tab
}

test "at any size of window, the longest news stays clear of everything round it" {
  set_time_limit(120s)
  tab = if each(false, true) { open_longest_news_with_widest_names() } else { open_longest_news() }
  var crowded = List<Text>()
  for height in [390, 640, 1024] {
    for width in [320, 390, 568, 700, 768, 844, 940, 1001, 1024, 1180, 1240, 1600] {
      // No screen is this small both ways.
      if width < 568 and height < 568 { continue }
      tab.resize(width, height)
      words = tab.bounding_boxes(css(".bulletin p"))
      others = tab.bounding_boxes(css(".masthead > *, .plaque, .cut-off-worth, .stage"))
      if words.any(box => others.any(other => box.overlaps(other)))
          or tab.overflows_horizontally(css("html, .bulletin")) {
        crowded.push("{width} by {height}")
      }
    }
  }

  expect crowded == [] and tab.texts(css(".news"))[0].size > 200
}

test "on a phone that's held sideways, there's a gap between the title and Town's plaque" {
  set_time_limit(120s)
  tab = open_game(seat_caps)
  for (width, height) in [(568, 320), (667, 375), (800, 390), (932, 430)] {
    tab.resize(width, height)

    // The plaque has an outline of 3 pixels on its turn.
    expect tab.bounding_box(css(".plaque.town")).y - 3.0
      >= bottom(tab.bounding_box(css("h1"))) + 8.0
  }
}

test "in a match, the standings and the whole table are on the screen together" {
  set_time_limit(120s)
  tab = open_match(:holidays, [:raid, :quiet, :countrys_nudge, :quiet], turns_taken: each(2, 12))
  sizes = [
    (320, 568), (320, 640), (390, 800), (568, 320), (667, 375), (844, 390), (768, 1024),
    (1001, 700), (1920, 1080),
  ]

  for (width, height) in sizes {
    tab.resize(width, height)
    expect not tab.overflows_horizontally(css("html"))
    expect bottom(tab.bounding_box(css(".stage"))) <= F64(height)
    strip = tab.bounding_box(css(".tally"))
    expect not tab.bounding_boxes(css(".masthead > *, .plaque, .stage"))
      .any(box => box.overlaps(strip))
    for box in tab.bounding_boxes(css(".tally p, .tally button")) {
      expect strip.x <= box.x and box.x + box.width <= strip.x + strip.width
      expect strip.y <= box.y and bottom(box) <= bottom(strip)
    }
  }
}

test "on a phone, New dinner's warning and buttons are in view, and each length can be chosen" {
  set_time_limit(120s)
  (width, height) = each((320, 568), (568, 320))
  tab = open_match(:weekend, [:raid], turns_taken: 2)
  tab.resize(width, height)
  tab.click("New dinner")
  wait(1s)
  for box in tab.bounding_boxes(css(".caution, dialog button")) {
    expect bottom(box) <= bottom(tab.bounding_box(css("dialog")))
  }

  for length in ["One dinner", "A weekend", "The holidays"] {
    tab.click(css("label b", text: length))
    expect tab.texts(css(".lengths input:checked + span b")) == [length]
  }
}

test "with the widest names, a phone still shows both scores and the whole table" {
  set_time_limit(120s)
  playing = open_match(:weekend, [:quiet], turns_taken: 0)
  tab = move_to_phone(playing, has_touch_screen: each(false, true))
  give_widest_names(tab)
  for (width, height) in [(360, 640), (320, 568), (667, 375)] {
    tab.resize(width, height)
    expect not tab.overflows_horizontally(css("html, .plaque"))
    for box in tab.bounding_boxes(css(".score, .stage")) {
      expect box.x >= 0.0 and box.x + box.width <= F64(width)
      expect box.y >= 0.0 and bottom(box) <= F64(height)
    }
  }
}

test "the treaty has the widest names whole, on any screen" {
  set_time_limit(120s)
  tab = open_match(:weekend, [:raid], turns_taken: 11)
  give_widest_names(tab)
  drop_cap(tab)
  wait(4s)
  expect tab.texts(css(".signature > span"))
    == ["{widest_name}, for Town", "{widest_name}, for Country"]
  for (width, height) in [(320, 568), (360, 640), (701, 900), (1280, 800)] {
    tab.resize(width, height)
    expect not tab.overflows_horizontally(css("html, dialog, .pane, .signature > span"))
    pane = tab.bounding_box(css(".pane"))
    for box in tab.bounding_boxes(css(".signature > span")) {
      expect pane.x <= box.x and box.x + box.width <= pane.x + pane.width
    }
  }
}

// Whether the table and both buttons are wholly in the window, with the buttons below the table.
fn shows_table_and_buttons(tab: BrowserTab, width: Int, height: Int) -> Bool {
  stage = tab.bounding_box(css(".stage"))
  buttons = tab.bounding_boxes(css(".afters button"))
  stage.y >= 0.0 and buttons.size == 2 and buttons.all(box => {
    box.x >= 0.0
      and box.x + box.width <= F64(width)
      and box.y >= bottom(stage)
      and bottom(box) <= F64(height)
  })
}

test "on an upright phone, See the table leaves the buttons in view, and clear of the table" {
  set_time_limit(120s)
  (length, guest, way_on) = each(
    (Length.weekend, Relative.norbert, "Next dinner"),
    (Length.one_dinner, Relative.agatha, "Rematch"),
  )
  tab = move_to_phone(
    open_match(length, [:raid], guest: guest),
    has_touch_screen: each(false, true),
  )
  wait(3s)
  tab.click("See the table")
  expect tab.texts(css(".afters button")) == [way_on, "Read the treaty"]
  for (width, height) in [(390, 664), (320, 480), (320, 568), (360, 640), (430, 932), (768, 1024)] {
    tab.resize(width, height)
    expect scrolled(tab) == 0.0 and shows_table_and_buttons(tab, width, height)
  }
}

test "See the table comes back from the foot of the menu card, after Uncle Norbert's last cap" {
  set_time_limit(120s)
  (width, height) = each((375, 553), (360, 640))
  playing = open_match(:weekend, [:raid], turns_taken: 11, guest: Relative.norbert)
  tab = move_to_phone(playing, width: width, height: height)
  tab.set_frame_rate(10)
  tab.scroll_by(css("html"), 0.0, 2000.0)
  expect becomes_true(20s, () => tab.is_visible("See the table")) and scrolled(tab) > 400.0
  wait(1s)
  tab.tap("See the table")
  expect tab.texts(css(".afters button")) == ["Next dinner", "Read the treaty"]
  expect shows_table_and_buttons(tab, width, height)
}

test "a tap outside the treaty comes back from the foot of the menu card too" {
  set_time_limit(120s)
  tab = move_to_phone(open_match(:weekend, [:raid]), width: 375, height: 553)
  tab.scroll_by(css("html"), 0.0, 2000.0)
  expect tab.count(css("dialog")) == 0
  expect becomes_true(5s, () => tab.is_visible("See the table")) and scrolled(tab) > 400.0
  wait(1s)
  tab.finger_down(css("dialog"), -4.0, 100.0)
  tab.finger_up()
  expect tab.count(css("dialog")) == 0 and scrolled(tab) == 0.0
  expect tab.texts(css(".afters button")) == ["Next dinner", "Read the treaty"]
  expect shows_table_and_buttons(tab, 375, 553)
}

test "on any upright phone, however it's scrolled, putting a treaty away shows the table and buttons" {
  set_time_limit(120s)
  length = each(Length.weekend, Length.holidays)
  var rng = random.new(Int(length))
  tab = move_to_phone(open_match(length, [:raid, :quiet]))
  tab.set_frame_rate(10)
  wait(3s)
  for _ in 0..6 {
    (width, height) = (rng.between(320, 430), rng.between(480, 930))
    tab.resize(width, height)
    if rng.below(3) == 0 { tab.press("escape") } else { tab.tap("See the table") }
    expect shows_table_and_buttons(tab, width, height)

    // The next treaty is an earlier one, or this one coming out by itself on a scrolled page.
    wait(1s)
    if rng.below(3) == 0 {
      tab.click("Earlier treaties")
      tab.click("Dinner 1: Country prevails, 3 to 0")
    } else {
      tab.reload()
      tab.scroll_by(css("html"), 0.0, F64(rng.below(1000)))
    }

    wait(3s)
  }
}

test "putting away an earlier treaty in the middle of a dinner leaves the page where it was" {
  set_time_limit(120s)
  tab = move_to_phone(open_match(:weekend, [:raid, :quiet], turns_taken: 2))
  tab.scroll_by(css("html"), 0.0, 30.0)
  tab.tap("Earlier treaties")
  tab.tap("Dinner 1: Country prevails, 3 to 0")
  wait(1s)
  tab.tap("See the table")
  expect scrolled(tab) == 30.0
}
