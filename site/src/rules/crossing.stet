// Where one cap's land meets another's. Such a gap may be thinner than a millimeter, so the points
// here are exact fractions.
import ./cloth { Spot, height, width }
import ./limits { Limit, Ratio, all_allow, allows }

part proofs/crossing

// The point that's x / scale across the table and y / scale down it.
pub data Point { x: Int, y: Int, scale: Int }

pub fn Point.of(spot: Spot) -> Point { Point { x: spot.x, y: spot.y, scale: 1 } }

pub spec fn is_on_table(point: Point) -> Bool {
  0 < point.x < width * point.scale and 0 < point.y < height * point.scale
}

// The square of the distance from a point to a spot, in the point's own scale.
pub spec fn gap(point: Point, spot: Spot) -> Int {
  dx = point.x - spot.x * point.scale
  dy = point.y - spot.y * point.scale
  dx * dx + dy * dy
}

// A cap commands the points of the table that are nearer to it than to any rival's cap. So a
// family's territory is all that its caps command.
pub spec fn commands(cap: Spot, point: Point, rivals: [Spot]) -> Bool {
  is_on_table(point) and every rival in rivals { gap(point, cap) < gap(point, rival) }
}

pub fn commands_spot(cap: Spot, spot: Spot, rivals: [Spot]) -> Bool {
  claim result == commands(cap, Point.of(spot), rivals)

  rivals.all(rival => spot.squared_distance(cap) < spot.squared_distance(rival))
}

// A cap's land has no dents or holes. If it commands two points, it commands the whole straight
// line between them, which is the points that are `u` parts of one and `v` parts of the other.
pub proof fn commands_the_line_between(
  cap: Spot,
  rivals: [Spot],
  from: Point,
  to: Point,
  u: Int,
  v: Int,
  between: Point,
) {
  require commands(cap, from, rivals) and commands(cap, to, rivals) and u >= 0 and v > 0
  require between.x == u * from.x + v * to.x and between.y == u * from.y + v * to.y
  require between.scale == u * from.scale + v * to.scale
  claim commands(cap, between, rivals)

  prove every rival in rivals { gap(between, cap) < gap(between, rival) } by {
    lead_compares_gaps(cap, rival, between)
    prove lead(cap, rival, between) == u * lead(cap, rival, from) + v * lead(cap, rival, to)
    blend_is_positive(u, lead(cap, rival, from), v, lead(cap, rival, to))
  }
}

// Returns a point that both caps command. If there's one, there's one that is equally far from the
// two, so this only has to look along that line.
pub fn crossing(a: Spot, b: Spot, rivals: [Spot]) -> Point? {
  claim if result is some(point) { commands(a, point, rivals) and commands(b, point, rivals) }
  claim if result is none {
    every point: Point {
      not (commands(a, point, rivals) and commands(b, point, rivals))
    }
  }

  all = edge_limits(a, b) + rivals.map(rival => rival_limit(a, b, rival))
  t = limits.solve(all) else {
    prove every point: Point {
      not (commands(a, point, rivals) and commands(b, point, rivals))
    } by {
      shared_point_is_found(a, b, rivals, all, point)
    }

    return none
  }

  point = Point {
    x: (a.x + b.x) * t.bottom + (a.y - b.y) * t.top,
    y: (a.y + b.y) * t.bottom + (b.x - a.x) * t.top,
    scale: 2 * t.bottom,
  }

  prove every i, rival in rivals {
    gap(point, a) < gap(point, rival) and gap(point, b) < gap(point, rival)
  } by {
    prove allows(all[4 + i], t.top, t.bottom)
    limit_keeps_rival_off(a, b, rival, point, t.top, t.bottom)
  }

  point
}

// How far the line can be followed before it leaves the table.
fn edge_limits(a: Spot, b: Spot) -> List<Limit> {
  [
    Limit { base: a.x + b.x, slope: a.y - b.y },
    Limit { base: 2 * width - a.x - b.x, slope: b.y - a.y },
    Limit { base: a.y + b.y, slope: b.x - a.x },
    Limit { base: 2 * height - a.y - b.y, slope: a.x - b.x },
  ]
}

// How far the line can be followed before this rival is as near as the two caps.
fn rival_limit(a: Spot, b: Spot, rival: Spot) -> Limit {
  Limit {
    base: (a.x - rival.x) * (b.x - rival.x) + (a.y - rival.y) * (b.y - rival.y),
    slope: (a.x - rival.x) * (a.y - b.y) + (a.y - rival.y) * (b.x - a.x),
  }
}
