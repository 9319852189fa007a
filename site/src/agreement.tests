// The caps, cloth, flags, thread, menu card and scores are drawn by separate views. These tests
// read the caps off the page, and expect all the rest to say what the rules say of those caps.
import test_tabs { BrowserTab, css, wait }
import ./helpers { cap_places, open_game, start_flick }
import ./rules/cloth { Cap, Spot, country, raid, seat_caps, town }
import ./rules/dinner { Dish, plain_dinner }
import ./rules/survey { Survey, Verdict }

with test_tabs

fn drawn_caps(tab: BrowserTab) -> List<Cap> {
  var caps = List<Cap>()
  for i, place in cap_places(tab) {
    [x, y] = place.words().list().filter_map(word => word.to_int()) else panic("not a place")
    is_towns = tab.count(css(".caps .cap.town:nth-child({i + 1})")) == 1
    caps.push(if is_towns { town(x, y) } else { country(x, y) })
  }

  caps
}

// Is the spot inside one of the path's shapes? They have no dents, and all run clockwise.
fn covers(path: Str, spot: Spot) -> Bool {
  path.replace("M", "").split('Z').list().any(shape => {
    numbers = shape.replace(",", " ").words().list().filter_map(word => word.to_float())
    corners = numbers.chunks(2).map(pair => (pair[0] - F64(spot.x), pair[1] - F64(spot.y)))
    corners.size >= 3 and List.filled_by(corners.size, i => i).all(i => {
      (here, next) = (corners[i], corners[(i + 1) % corners.size])
      here == next or here.0 * next.1 > here.1 * next.0
    })
  })
}

table Look         | classes: Str       | cloth: Str        | standing: Str {
  town_won         | "won.town"         | "joined.town"     | "Town"
  country_won      | "won.country"      | "joined.country"  | "Country"
  town_stranded    | "stranded.town"    | "cut-off.town"    | "Cut off from Town"
  country_stranded | "stranded.country" | "cut-off.country" | "Cut off from Country"
  neutral          | "neutral"          | "neutral"         | "Neutral"
}

table look_of(verdict: Verdict) -> Look {
  :won(:town)         => :town_won
  :won(:country)      => :country_won
  :stranded(:town)    => :town_stranded
  :stranded(:country) => :country_stranded
  :neutral            => :neutral
}

// The pointer has to be on the turkey's line of the menu card.
fn expect_agreement(tab: BrowserTab) {
  survey = Survey(drawn_caps(tab))
  plates = plain_dinner().plates
  looks = plates.map(plate => look_of(survey.verdict(plate.at)))
  expect tab.texts(css(".menu .standing")) == looks.map(look => "{look.standing}")
  for i, plate in plates {
    expect tab.count(css("#dish-{plate.dish.name}.{looks[i].classes}")) == 1
  }

  for look in Look.all.filter(look => look != :neutral) {
    path = tab.attribute(css(".scene .land.{look.cloth}"), "d") else ""
    expect plates.map(plate => covers(path, plate.at)) == looks.map(other => other == look)
  }

  worths = Look.all.map(look => Dish.all.sum(dish => if looks[Int(dish)] == look {
    dish.points
  } else {
    0
  }))

  expect tab.texts(css(".score")) == worths[..2].map(worth => "{worth}")
  expect tab.texts(css(".cut-off-worth")) == worths[2..4]
    .filter(worth => worth > 0)
    .map(worth => "{worth.with_noun("point", "points")} stranded")
  expect tab.count(css(".route")) == if looks[0] is :town_won | :country_won { 1 } else { 0 }
}

// Checks each frame of a flick, and returns the scores that were shown, such as "9-9".
fn watch_flick(tab: BrowserTab, angle: Int, power: Int) -> List<Text> {
  tab.set_frame_rate(20)
  start_flick(tab, angle, power)
  tab.hover(css(".menu .name", text: "Roast turkey"))
  var scores = List<Text>()
  for _ in 0..60 {
    expect_agreement(tab)
    shown = tab.texts(css(".score")).join("-")
    if scores.last() != shown { scores.push(shown) }
    if not tab.is_visible("The border is moving…") { return scores }

    // Nothing gives the ending away, or invites the next flick.
    expect tab.count(css(".facts, .tee, .afters, dialog")) == 0
    wait(50ms)
  }

  panic("the caps never stopped")
}

test "the scores climb as the border passes each dish, and not before" {
  // The border is halfway from the cap to Country's seat. The cap slides from 180 to 780, so it
  // starts with the turkey, and takes the sprouts at 220, and the cake and the corn at 660.
  expect watch_flick(open_game(seat_caps), 0, 25) == ["14-9", "15-8", "20-3"]
}

test "the page agrees with its caps in each frame of a raid, a rescue and a knock-off" {
  set_time_limit(120s)
  (caps, turns_taken, angle, power) = each(
    (seat_caps + [town(1000, 400), town(1500, 150)], 11, -140, 62),
    (raid, 2, -700, 18),
    (seat_caps + [country(228, 1150)], 2, 850, 60),
  )
  scores = watch_flick(open_game(caps, turns_taken: turns_taken), angle, power)

  // Otherwise a page that showed the result too soon would pass.
  expect scores.first() != scores.last()
}
