import test_tabs { BrowserTab, becomes_true, css, open_blank_tab, open_tab }
import vectors { vec2 }
import ./rules/cloth { Cap, Family, Vector, seat_caps }
import ./rules/computer { Relative }
import ./rules/dinner { Dish }
import ./rules/game { off_the_table, plain_game }
import ./rules/series { Finish, Length, plain_series, single_dinner }
import ./save_format { save_of }

// Where the caps on the table are drawn, such as "60 600", from the oldest to the newest.
pub fn cap_places(tab: BrowserTab) -> List<Text> {
  List.filled_by(tab.count(css(".caps .cap")), i => {
    transform = tab.attribute(css(".caps .cap:nth-child({i + 1})"), "transform") else ""
    transform.replace("translate(", "").replace(")", "")
  })
}

// What `cap_places` gives for these caps.
pub fn places_of(caps: [Cap]) -> List<Text> { caps.map(cap => "{cap.at.x} {cap.at.y}") }

pub const seat_places: List<Text> = places_of(seat_caps)

// Presses on the table and drags by so many of the table's millimeters, without letting go.
pub fn pull(tab: BrowserTab, x: F64, y: F64) {
  box = tab.bounding_box(css(".stage"))
  scale = min(box.width / 2380.0, box.height / 1310.0)
  tab.point_at(css(".stage"), 300.0, 250.0)
  tab.pointer_down()
  tab.point_at(css(".stage"), 300.0 + x * scale, 250.0 + y * scale)
}

pub fn open_save(save: Text) -> BrowserTab {
  tab = open_tab("/")
  tab.store(:local, "dinner", save)

  // Sound needs Chromium, which is slower. The tests that open the page afresh leave it on.
  tab.store(:local, "sound", "false")
  tab.reload()
  tab
}

// Opens the page on `plain_dinner`, partway through a game that Town opened.
pub fn open_game(caps: List<Cap>, turns_taken: Size = 0, guest: Relative? = none) -> BrowserTab {
  tab = open_save(save_of(single_dinner(plain_game(caps, turns_taken)), guest: guest))
  expect cap_places(tab) == places_of(caps)
  tab
}

// Opens the page on a match, with the last of these dinners on the table.
pub fn open_match(
  length: Length,
  finishes: [Finish],
  turns_taken: Size = 12,
  guest: Relative? = none,
) -> BrowserTab {
  open_save(save_of(plain_series(length, finishes, turns_taken: turns_taken), guest: guest))
}

// Closes a tab, and opens its saved match on a phone. A touch screen makes the buttons larger.
pub fn move_to_phone(
  other: BrowserTab,
  width: Int = 390,
  height: Int = 664,
  has_touch_screen: Bool = true,
) -> BrowserTab {
  other.close()
  tab = open_blank_tab()
  if has_touch_screen { tab.add_touch_screen() }
  tab.resize(width, height)
  tab.visit("/")
  tab
}

// How far down the page has been scrolled.
pub fn scrolled(tab: BrowserTab) -> F64 { -tab.bounding_box(css("html")).y }

// Where an element's middle is in the window.
pub fn middle(tab: BrowserTab, target: Str) -> Vector {
  box = tab.bounding_box(target)
  vec2(box.x + box.width / 2.0, box.y + box.height / 2.0)
}

// These three take points of the window.
pub fn land(tab: BrowserTab, at: Vector, finger: Int = 1) {
  tab.finger_down(css("html"), at.x, at.y + scrolled(tab), finger: finger)
}

pub fn slide(tab: BrowserTab, to: Vector, finger: Int = 1) {
  tab.finger_move(css("html"), to.x, to.y + scrolled(tab), finger: finger)
}

pub fn swipe(tab: BrowserTab, from: Vector, shift: Vector) {
  land(tab, from)
  slide(tab, from + shift)
  tab.finger_up()
}

// Flicks with the sliders, and returns while the cap is still sliding.
pub fn start_flick(tab: BrowserTab, angle: Int, power: Int) {
  tab.type("Aim", "{angle}")
  tab.type("Power", "{power}")
  tab.click("Flick")
}

// The same, but it waits for the caps to stop.
pub fn flick(tab: BrowserTab, angle: Int, power: Int) {
  start_flick(tab, angle, power)
  expect becomes_true(5s, () => not tab.is_visible("The border is moving…"))
}

// These take turns that change no territory, by sending the cap straight off the table.
pub fn start_drop(tab: BrowserTab) { start_flick(tab, off_the_table.angle, off_the_table.power) }
pub fn drop_cap(tab: BrowserTab) { flick(tab, off_the_table.angle, off_the_table.power) }

// It also lowers the frame rate, to get through them sooner.
pub fn drop_caps(tab: BrowserTab, count: Int) {
  tab.set_frame_rate(10)
  for _ in 0..count { drop_cap(tab) }
}

// How many caps Town and Country have left to flick.
pub fn hands(tab: BrowserTab) -> List<Int> {
  [tab.count(css(".town .hand .emblem")), tab.count(css(".country .hand .emblem"))]
}

// The strip that says which dinner this is, and the totals.
pub fn tally(tab: BrowserTab) -> Text { tab.texts(css(".tally .position > *")).join(". ") }

pub fn invite(tab: BrowserTab, name: Str) {
  tab.click("New dinner")
  tab.click(css("label b", text: name))
  tab.click("Lay the table")
}

// Opens the question on a family's plaque, and types an answer without keeping it.
pub fn type_name(tab: BrowserTab, family: Family, name: Str) {
  tab.click(css(".plaque.{family.name} h2"))
  tab.type("Name", name)
}

pub fn give_name(tab: BrowserTab, family: Family, name: Str) {
  type_name(tab, family, name)
  tab.press("enter")
}

pub fn name_ann_and_bob(tab: BrowserTab) {
  give_name(tab, :town, "  Ann ")
  give_name(tab, :country, "Bob")
}

// The names on the plaques.
pub fn players_shown(tab: BrowserTab) -> List<Text> { tab.texts(css(".player")) }

// Opens the treaty, and presses its Rematch or Next dinner.
pub fn go_on(tab: BrowserTab, button: Str) {
  tab.click("Read the treaty")
  tab.click(css("dialog button", text: button))
}

// Where each dish stands.
pub fn layout(tab: BrowserTab) -> List<Text?> {
  Dish.all.map(dish => tab.attribute(css("#dish-{dish.name}"), "transform"))
}
