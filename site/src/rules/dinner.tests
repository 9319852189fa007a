test "every table is the same from both seats" (seed: Int) {
  plates = Dinner.lay(seed).plates
  for plate in plates {
    opposite =
      plates.first_where(other => other.at == Spot { x: 2000 - plate.at.x, y: 1200 - plate.at.y })
    expect opposite?.dish.points == plate.dish.points
    expect opposite?.dish.radius == plate.dish.radius
  }
}

test "a cap fits between any two plates, and no plate overhangs" (seed: Int) {
  plates = Dinner.lay(seed).plates
  for i, plate in plates {
    expect plate.dish.radius < plate.at.y < 1200 - plate.dish.radius
    for other in plates[..i] {
      apart = (plate.at.position() - other.at.position()).length()
      expect apart > F64(plate.dish.radius + other.dish.radius) + 60.0
    }
  }
}

test "a seed always lays the same table, and another seed lays another" {
  expect Dinner.lay(7) == Dinner.lay(7)
  expect Dinner.lay(7) != Dinner.lay(8)
}

// A table for other tests, with the first of each pair on Town's side.
pub fn plain_dinner() -> Dinner {
  spots = [
    (1000, 600), (700, 200), (1300, 1000), (700, 1000), (1300, 200), (500, 420), (1500, 780),
    (500, 780), (1500, 420), (920, 150), (1080, 1050),
  ]
  Dinner.at(spots.map(((x, y)) => Spot { x, y }))
}
