import ./dinner { plain_dinner }

fn at(x: Int, y: Int) -> Spot { Spot { x, y } }

test "a cap that touches another stays, and one that overlaps it backs off" {
  expect nearest_room(at(300, 600), 20, [at(360, 600)], []) == at(300, 600)
  expect nearest_room(at(300, 600), 20, [at(359, 600)], []) == at(299, 600)
  expect nearest_room(at(300, 600), 20, [at(300, 542)], []) == at(300, 602)
}

test "a cap backs out of a dish, but never off the table" {
  expect nearest_room(at(843, 600), 20, [], plain_dinner().plates) == at(842, 600)
  expect nearest_room(at(1, 600), 20, [at(60, 600)], []) == at(1, 589)
}

test "a cap that would have to go further than its reach has no room" {
  expect nearest_room(at(300, 600), 1, [at(358, 600)], []) is none
  expect nearest_room(at(300, 600), 2, [at(358, 600)], []) == at(298, 600)
}
