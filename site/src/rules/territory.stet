// One family's territory, and the routes through it from their seat.
import ./cloth { Spot }
import ./crossing { Point, commands, commands_spot, crossing }

// Each leg of a route is a straight line whose ends are both commanded by one of the family's caps.
// By `commands_the_line_between`, every point of it is then in their territory.
pub spec fn stays_in_territory(route: [Point], own: [Spot], rivals: [Spot]) -> Bool {
  every i in 1..route.size {
    any cap in own {
      commands(cap, route[i - 1], rivals) and commands(cap, route[i], rivals)
    }
  }
}

pub spec fn connects(route: [Point], from: Spot, to: Spot, own: [Spot], rivals: [Spot]) -> Bool {
  route.size >= 2
    and route[0] == Point.of(from)
    and route[route.size - 1] == Point.of(to)
    and stays_in_territory(route, own, rivals)
}

// A cap whose land is joined to the seat, with a route from the seat to somewhere on that land.
data Outpost { cap: Spot, route: List<Point> }

spec fn is_supplied(outpost: Outpost, seat: Spot, own: [Spot], rivals: [Spot]) -> Bool {
  route = outpost.route
  own.has(outpost.cap)
    and route.size >= 1
    and route[0] == Point.of(seat)
    and commands(outpost.cap, route[route.size - 1], rivals)
    and stays_in_territory(route, own, rivals)
}

fn is_listed(cap: Spot, outposts: [Outpost]) -> Bool { outposts.any(outpost => outpost.cap == cap) }

spec fn never_meet(a: Spot, b: Spot, rivals: [Spot]) -> Bool {
  every point: Point {
    not (commands(a, point, rivals) and commands(b, point, rivals))
  }
}

pub type Territory {
  pub readonly seat: Spot,
  pub readonly own: List<Spot>,
  pub readonly rivals: List<Spot>,
  outposts: List<Outpost>,
}
  claim every outpost in @outposts { is_supplied(outpost, @seat, @own, @rivals) }

  // A cap that's left out touches neither the seat nor any outpost's land.
  claim every cap in @own {
    is_listed(cap, @outposts) or not commands(cap, Point.of(@seat), @rivals)
  }
  claim every outpost in @outposts {
    every cap in @own {
      is_listed(cap, @outposts) or never_meet(outpost.cap, cap, @rivals)
    }
  }

// Spreads out from the seat, one cap's land at a time.
pub fn Territory.new(seat: Spot, take own: List<Spot>, take rivals: List<Spot>) -> Territory {
  claim result.seat == seat and result.own == own and result.rivals == rivals

  var outposts = List<Outpost>()
  for cap in own {
    if commands_spot(cap, seat, rivals) { outposts.push(Outpost { cap, route: [Point.of(seat)] }) }
  }

  var explored = 0
  while explored < outposts.size {
    // Each outpost has a route from the seat.
    invariant every outpost in outposts { is_supplied(outpost, seat, own, rivals) }

    // Each cap that touches the seat is listed.
    invariant every cap in own {
      is_listed(cap, outposts) or not commands(cap, Point.of(seat), rivals)
    }

    // So is each cap that touches an outpost that has been explored.
    invariant every i in 0..explored {
      every cap in own {
        is_listed(cap, outposts) or never_meet(outposts[i].cap, cap, rivals)
      }
    }

    from = copy outposts[explored]
    add_neighbors(edit outposts, from, seat, own, rivals)
    explored += 1
  }

  Territory { seat, own, rivals, outposts }
}

fn add_neighbors(
  edit outposts: List<Outpost>,
  from: Outpost,
  seat: Spot,
  own: [Spot],
  rivals: [Spot],
) {
  proved require is_supplied(from, seat, own, rivals)
  proved require every outpost in outposts { is_supplied(outpost, seat, own, rivals) }
  claim (old outposts).is_prefix_of(outposts)
  claim every outpost in outposts { is_supplied(outpost, seat, own, rivals) }
  claim every cap in own {
    is_listed(cap, outposts) or never_meet(from.cap, cap, rivals)
  }

  for cap in own {
    if is_listed(cap, outposts) { continue }
    point = crossing(from.cap, cap, rivals) else continue
    outposts.push(Outpost { cap, route: from.route + [point] })
  }
}

// Is the land round this cap joined to the seat?
pub fn Territory.supplies(self, cap: Spot) -> Bool {
  claim every spot: Spot {
    if @own.has(cap) and commands(cap, Point.of(spot), @rivals) {
      if @route_to(spot) returns route { result == (route is not none) }
    }
  }

  is_listed(cap, @outposts)
}

// A route from the seat that never leaves the territory. It's none only if there's no such route.
pub fn Territory.route_to(self, spot: Spot) -> List<Point>? {
  claim if result is some(route) { connects(route, @seat, spot, @own, @rivals) }
  claim if result is none {
    every route: List<Point> { not connects(route, @seat, spot, @own, @rivals) }
  }

  outpost = @outposts.first_where(outpost => commands_spot(outpost.cap, spot, @rivals)) else {
    prove every route: List<Point> { not connects(route, @seat, spot, @own, @rivals) } by {
      if connects(route, @seat, spot, @own, @rivals) {
        route_stays_with_outposts(self, route, route.size - 1)
      }
    }

    return none
  }

  outpost.route + [Point.of(spot)]
}

// Wherever a route from the seat has got to, an outpost commands that point.
proof fn route_stays_with_outposts(territory: Territory, route: [Point], at: Int) {
  require 1 <= at < route.size and route[0] == Point.of(territory.seat)
  require stays_in_territory(route, territory.own, territory.rivals)
  claim any outpost in territory.outposts { commands(outpost.cap, route[at], territory.rivals) }

  if at > 1 { route_stays_with_outposts(territory, route, at - 1) }
}
