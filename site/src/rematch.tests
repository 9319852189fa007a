// Rematch clears the result for good, so nobody should be able to press it by accident.
import test_tabs { BoundingBox, BrowserTab, css, open_tab, wait }
import ./helpers { cap_places, drop_cap, hands, open_game, open_match, seat_places }
import ./rules/cloth { raid, seat_caps }

with test_tabs

fn rematch_buttons(tab: BrowserTab) -> Int { tab.count(css("button", text: "Rematch")) }

// Taps a point of the window, whatever is there.
fn tap_at(tab: BrowserTab, x: F64, y: F64) {
  front = css(if tab.count(css("dialog")) == 0 { "html" } else { "dialog" })
  box = tab.bounding_box(front)
  tab.finger_down(front, x - box.x, y - box.y)
  tab.finger_up()
}

test "on a phone, more taps where Flick was don't start a rematch" {
  set_time_limit(120s)
  tab = open_game(raid, turns_taken: 11)
  tab.resize(390, 800)
  flick_button = tab.bounding_box("Flick")
  drop_cap(tab)
  scrolled = tab.bounding_box(css("html")).y
  for _ in 0..4 {
    tap_at(tab, flick_button.x + 5.0, flick_button.y + scrolled + 10.0)
    expect hands(tab) == [0, 0] and rematch_buttons(tab) == 0
    wait(300ms)
  }

  wait(1s)
  expect tab.texts(css(".outcome")) == ["Country prevails, 3 to 0"]
  tab.click("See the table")
  tab.click("Rematch")
  expect tab.texts(css(".prompt")) == ["Country to flick"] and cap_places(tab) == seat_places
}

type Ending = flicked_here | flicked_in_another_tab | reloaded | in_place_of_another

// Returns a tab that has just come to a finished game. It may have shown a treaty before.
fn come_to(ending: Ending) -> BrowserTab {
  is_flicked = ending is :flicked_here | :flicked_in_another_tab
  tab = open_game(raid, turns_taken: if is_flicked { 11 } else { 12 })
  if not is_flicked { tab.click("Read the treaty") }
  match ending {
    :flicked_here => drop_cap(tab)
    :flicked_in_another_tab => {
      other = open_tab("/")
      drop_cap(other)
      other.click("Read the treaty")
    }
    :reloaded => tab.reload()
    :in_place_of_another => _ = open_game(seat_caps, turns_taken: 12)
  }

  tab
}

test "however a game ends, there's no Rematch until this tab has shown its treaty" {
  set_time_limit(120s)
  tab = come_to(each(Ending.all))
  expect tab.is_visible("Read the treaty") and rematch_buttons(tab) == 0
  if each(false, true) { tab.click("Read the treaty") }
  for _ in 0..20 {
    expect rematch_buttons(tab) == 0 or tab.count(css("dialog")) == 1
    wait(100ms)
  }

  tab.click("See the table")
  expect rematch_buttons(tab) == 1
}

// The page scrolls, so anything that's above or below a button can come to be in its place.
fn are_in_line(a: BoundingBox, b: BoundingBox) -> Bool {
  a.x < b.x + b.width and b.x < a.x + a.width
}

test "at any size of window, no Rematch or Next dinner is in line with Flick or Read the treaty" {
  set_time_limit(120s)
  way_on = each("Rematch", "Next dinner")
  playing = if way_on == "Rematch" {
    open_game(raid, turns_taken: 11)
  } else {
    open_match(:weekend, [:raid], turns_taken: 11)
  }

  sizes = [
    (320, 640), (360, 740), (390, 800), (568, 320), (700, 900), (701, 900), (800, 390), (1000, 700),
    (1001, 700), (1280, 600), (1920, 1080),
  ]

  flicks = boxes_at(playing, sizes, "Flick")
  drop_cap(playing)
  tab = open_tab("/")
  reads = boxes_at(tab, sizes, "Read the treaty")
  tab.click("Read the treaty")
  on_treaty = boxes_at(tab, sizes, css("dialog button", text: way_on))
  tab.click("See the table")
  on_page = boxes_at(tab, sizes, way_on)
  var unsafe_sizes = List<(Int, Int)>()
  for i, size in sizes {
    if [on_treaty[i], on_page[i]].any(
      box => are_in_line(box, flicks[i]) or are_in_line(box, reads[i])
    ) {
      unsafe_sizes.push(size)
    }
  }

  expect unsafe_sizes == []
}

fn boxes_at(tab: BrowserTab, sizes: [(Int, Int)], target: Str) -> List<BoundingBox> {
  var boxes = List<BoundingBox>()
  for (width, height) in sizes {
    tab.resize(width, height)
    boxes.push(tab.bounding_box(target))
  }

  boxes
}

type Press = click | tap | enter

test "presses that go on and on neither start a rematch, nor put the treaty away as it opens" {
  set_time_limit(120s)
  (button, turns_taken) = each(("Flick", 11), ("Read the treaty", 12))
  press = each(Press.all)
  tab = open_game(raid, turns_taken: turns_taken)
  tab.resize(390, 840)
  tab.set_frame_rate(10)
  tab.focus(button)
  box = tab.bounding_box(button)
  (x, y) = (box.x + 5.0, box.y + box.height - 5.0)
  tab.point_at(css("html"), x, y - tab.bounding_box(css("html")).y)
  var was_treaty_out = List<Bool>()
  for _ in 0..18 {
    match press {
      :click => {
        tab.pointer_down()
        tab.pointer_up()
      }
      :tap => tap_at(tab, x, y)
      :enter => tab.press("enter")
    }

    was_treaty_out.push(tab.count(css("dialog")) == 1)
    expect hands(tab) == [0, 0]
    wait(200ms)
  }

  opened = was_treaty_out.find(true) else panic("the treaty never came out")
  expect was_treaty_out[opened + 1]
}

// An earlier treaty has See the table at the left, which on a phone is just over the page's
// Rematch.
test "on a phone, a double tap on See the table doesn't start a rematch" {
  set_time_limit(120s)
  tab = open_match(:weekend, [:raid, :raid])
  tab.resize(390, 664)
  wait(3s)
  tab.click("See the table")
  rematch = tab.bounding_box("Rematch")
  tab.click("Earlier treaties")
  tab.click("Dinner 1: Country prevails, 3 to 0")
  wait(1s)
  see = tab.bounding_box("See the table")
  expect see.overlaps(rematch)
  for _ in 0..2 {
    tap_at(tab, max(see.x, rematch.x) + 10.0, max(see.y, rematch.y) + 2.0)
    wait(150ms)
  }

  expect tab.count(css("dialog")) == 0 and hands(tab) == [0, 0]
}
