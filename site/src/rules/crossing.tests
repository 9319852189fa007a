fn at(x: Int, y: Int) -> Spot { Spot { x, y } }

test "two caps with no rival near meet halfway" {
  expect crossing(at(100, 100), at(300, 500), [at(1900, 600)]) == Point { x: 400, y: 600, scale: 2 }
}

test "a way is found round a rival that stands between two caps" {
  point = crossing(at(400, 600), at(800, 600), [at(600, 650)]) else panic("there's a way")
  expect point.x == 600 * point.scale and point.y < 225 * point.scale
}

test "there's no way round by leaving the table" {
  expect crossing(at(400, 100), at(800, 100), [at(600, 150)]) is none
}

test "lands that touch only at a tied corner aren't joined" {
  expect crossing(at(900, 600), at(1100, 600), [at(1000, 500), at(1000, 700)]) is none
}

test "a gap of half a millimeter is enough" {
  expect crossing(at(900, 600), at(1100, 600), [at(1000, 500), at(1000, 701)]) is not none
}

test "a cap that shares its spot with a rival has no land to join" {
  expect crossing(at(900, 600), at(1100, 600), [at(900, 600)]) is none
}

test "no arrangement of caps makes the arithmetic overflow" (a: Spot, b: Spot, rivals: List<Spot>) {
  expect (crossing(a, b, rivals) is none) == (crossing(b, a, rivals) is none)
}
