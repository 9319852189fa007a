import random
import ./cloth { country, height, seat_caps, town, width }

fn verdict_at(x: Int, y: Int, caps: List<Cap>) -> Verdict { Survey(caps).verdict(Spot { x, y }) }

test "at the start each family has its own half, and the middle line is neutral" {
  expect verdict_at(999, 50, seat_caps) == :won(:town)
  expect verdict_at(1000, 50, seat_caps) == :neutral
  expect verdict_at(1001, 50, seat_caps) == :won(:country)
}

test "one deep shot strands all that lies beyond it" {
  before = seat_caps + [town(1000, 600)]
  expect verdict_at(1100, 300, before) == :won(:town)

  after = before + [country(400, 600)]
  expect verdict_at(1100, 300, after) == :stranded(:town)
  expect verdict_at(100, 300, after) == :won(:town)

  // The raider is cut off too.
  expect verdict_at(450, 300, after) == :stranded(:country)
  expect not Survey(after).supplies(country(400, 600))
  expect Survey(after).supplies(country(1940, 600))
}

test "a cap on the flank opens a way round the raider" {
  caps = seat_caps + [town(1000, 600), country(400, 600), town(450, 200)]
  expect verdict_at(1100, 900, caps) == :won(:town)
}

test "a family whose seat is taken, or only tied, wins nothing" {
  expect verdict_at(900, 600, [town(900, 600), country(300, 100)]) == :stranded(:town)
  expect verdict_at(60, 400, [town(60, 400), country(60, 800)]) == :stranded(:town)
  expect verdict_at(60, 400, [town(60, 401), country(60, 800)]) == :won(:town)
}

// A slow and plain model, which knows nothing of crossings. It pours paint from the seat over a
// grid of spots, and returns those that it reaches.
const mesh = 20

fn flood(family: Family, caps: [Cap]) -> Set<Spot> {
  var painted = Set<Spot>(), waiting: List<Spot> = [family.seat()]
  while waiting.pop() is some(spot) {
    if painted.has(spot) or not is_well_inside(spot, family, caps) { continue }
    painted.add(spot)
    for (dx, dy) in [(mesh, 0), (-mesh, 0), (0, mesh), (0, -mesh)] {
      (x, y) = (spot.x + dx, spot.y + dy)
      if 0 < x < width and 0 < y < height { waiting.push(Spot { x, y }) }
    }
  }

  painted
}

// The margin stops the paint from stepping over a thin strip of the rival's land.
fn is_well_inside(spot: Spot, family: Family, caps: [Cap]) -> Bool {
  distance_to(family, spot, caps) + F64(mesh) < distance_to(family.rival(), spot, caps)
}

fn distance_to(family: Family, spot: Spot, caps: [Cap]) -> F64 {
  own = caps.filter(cap => cap.family == family)
  own.map(cap => F64(cap.at.x - spot.x).hypot(F64(cap.at.y - spot.y))).min() else 1e9
}

test "no land that paint can reach from the seat is stranded" (seed: u8) {
  var rng = random.new(seed)
  var caps: List<Cap> = seat_caps
  for turn in 0..rng.between(2, 12) {
    at = Spot { x: rng.between(1, width - 1), y: rng.between(1, height - 1) }
    caps.push(Cap { family: Family.all[turn % 2], at })
  }

  survey = Survey(caps)
  family = Family.all[seed % 2]
  for spot in flood(family, caps) {
    if spot.x % 100 == 0 and spot.y % 100 == 0 { expect survey.verdict(spot) == :won(family) }
  }
}

test "every step along a route is nearest to the family's own caps" (caps: List<Cap>, spot: Spot) {
  route = Survey(caps).route_to(spot) else return
  family = holder(spot, caps) else panic("a spot with a route has a holder")
  for i in 1..route.size {
    for tenths in 0..=10 {
      (from, to) = (route[i - 1], route[i])
      share = F64(tenths) / 10.0
      x = F64(from.x) / F64(from.scale) * (1.0 - share) + F64(to.x) / F64(to.scale) * share
      y = F64(from.y) / F64(from.scale) * (1.0 - share) + F64(to.y) / F64(to.scale) * share
      nearest = caps.min_by(cap => (F64(cap.at.x) - x).hypot(F64(cap.at.y) - y))
      expect nearest?.family == family
    }
  }
}
