// Why a waiting cap always finds room. None of this is built into the page.
part of tee

// Eighteen of the places are so far apart that no cap can block two.
proof fn some_place_is_free(family: Family, caps: [Cap]) {
  require caps.size < 18
  claim any place in waiting_places(family) { not is_blocked(place, caps) }

  spec spread = if family == :town { town_spread } else { country_spread }

  // These are every other place in each of the two rows.
  prove spread.size == 18 and is_spread(spread)
  each_cap_blocks_one(spread, caps)
}

const town_spread = waiting_places(:town).filter(place => (place.y - 600) % 140 == 0)
const country_spread = waiting_places(:country).filter(place => (place.y - 600) % 140 == 0)

spec fn is_spread(places: [Spot]) -> Bool {
  every i, a in places {
    every j, b in places { i == j or (a.x - b.x).abs() > 124 or (a.y - b.y).abs() > 124 }
  }
}

proof fn each_cap_blocks_one(places: [Spot], caps: [Cap]) {
  require is_spread(places)
  claim places.count(place => is_blocked(place, caps)) <= caps.size

  if caps.last() is some(last) {
    each_cap_blocks_one(places, caps[..caps.size - 1])
    one_cap_blocks_one(places, last.at)
    prove every n in 0..=places.size {
      places[..n].count(place => is_blocked(place, caps))
        <= places[..n].count(place => is_blocked(place, caps[..caps.size - 1]))
          + places[..n].count(place => last.at.squared_distance(place) <= 62 * 62)
    }
  }
}

proof fn one_cap_blocks_one(places: [Spot], at: Spot) {
  require is_spread(places)
  claim places.count(place => at.squared_distance(place) <= 62 * 62) <= 1

  prove every place in places {
    if at.squared_distance(place) <= 62 * 62 {
      (at.x - place.x).abs() <= 62 and (at.y - place.y).abs() <= 62
    }
  }

  if places.size > 0 { one_cap_blocks_one(places[..places.size - 1], at) }
}
