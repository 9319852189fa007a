import ./dinner { Dinner }

test "no place to wait is in a dish, or hangs over the edge" (seed: Int, family: Family) {
  plates = Dinner.lay(seed).plates
  for place in waiting_places(family) {
    expect 30 <= place.x <= 1970 and 30 <= place.y <= 1170
    expect plates.all(plate => plate.at.squared_distance(place) > (plate.dish.radius + 30).pow(2))
  }
}

test "Country's places to wait are Town's, with the table turned round" {
  expect waiting_places(:country)
    == waiting_places(:town).map(place => Spot { x: 2000 - place.x, y: 1200 - place.y })
}
