pub fn town(x: Across, y: Down) -> Cap { Cap { family: :town, at: Spot { x, y } } }
pub fn country(x: Across, y: Down) -> Cap { Cap { family: :country, at: Spot { x, y } } }

// The caps that a dinner starts with.
pub const seat_caps: List<Cap> = [town(60, 600), country(1940, 600)]

// Country's raider has cut Town's forward cap off from its seat, and is cut off itself.
pub const raid: List<Cap> = seat_caps + [town(1000, 400), country(400, 600)]

const middle = Spot { x: 1000, y: 600 }

test "a spot goes to the nearest cap, however many others crowd round" {
  caps = [country(1000, 700), country(1100, 600), town(901, 600), country(1000, 500)]
  expect holder(middle, caps) == Family.town
}

test "distance is as the crow flies" {
  // These are 50 and 51 away, though the first is 70 away along the table's edges.
  expect holder(middle, [town(1030, 640), country(949, 600)]) == Family.town
}

test "an exact tie is neutral, and a millimeter breaks it" {
  expect holder(middle, [town(1030, 640), country(950, 600)]) is none
  expect holder(middle, [town(1030, 640), country(951, 600)]) == Family.country
}

test "two of a family's own caps don't tie with each other" {
  expect holder(middle, [town(900, 600), town(1100, 600), country(1000, 701)]) == Family.town
}

test "nobody holds a bare table" { expect holder(middle, []) is none }

test "the seats face each other across the middle" {
  seats = Family.all.map(family => Cap { family, at: family.seat() })
  expect holder(middle, seats) is none
}
