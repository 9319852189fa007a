// The algebra behind crossing.stet. None of this is built into the page.
part of crossing

proof fn limit_keeps_rival_off(a: Spot, b: Spot, rival: Spot, point: Point, top: Int, bottom: Int) {
  require bottom > 0 and allows(rival_limit(a, b, rival), top, bottom)
  require point.x == (a.x + b.x) * bottom + (a.y - b.y) * top
  require point.y == (a.y + b.y) * bottom + (b.x - a.x) * top
  require point.scale == 2 * bottom
  claim gap(point, a) < gap(point, rival) and gap(point, b) < gap(point, rival)

  spec limit = rival_limit(a, b, rival)
  prove gap(point, a) == gap(point, b)
  prove gap(point, rival) - gap(point, a) == 4 * bottom * (limit.base * bottom + limit.slope * top)
}

// How much nearer a point is to `cap` than to `other`. It's linear in the point.
spec fn lead(cap: Spot, other: Spot, point: Point) -> Int {
  2 * (cap.x - other.x) * point.x
    + 2 * (cap.y - other.y) * point.y
    + (other.x * other.x + other.y * other.y - cap.x * cap.x - cap.y * cap.y) * point.scale
}

proof fn lead_compares_gaps(cap: Spot, other: Spot, point: Point) {
  require point.scale > 0
  claim (gap(point, cap) < gap(point, other)) == (lead(cap, other, point) > 0)
}

// Walk straight from the shared point to the cap that's further from it. That stays on that cap's
// land, and meets the line at the fraction that these two give.
spec fn meeting_top(a: Spot, b: Spot, point: Point) -> Int {
  (a.y - b.y) * (2 * point.x - (a.x + b.x) * point.scale)
    + (b.x - a.x) * (2 * point.y - (a.y + b.y) * point.scale)
}

spec fn meeting_bottom(a: Spot, b: Spot, point: Point) -> Int {
  lead(a, b, point).abs() + a.squared_distance(b) * point.scale
}

proof fn shared_point_is_found(a: Spot, b: Spot, rivals: [Spot], all: [Limit], point: Point) {
  require all == edge_limits(a, b) + rivals.map(rival => rival_limit(a, b, rival))
  require every t: Ratio { not all_allow(all, t.top, t.bottom) }
  claim not (commands(a, point, rivals) and commands(b, point, rivals))

  if commands(a, point, rivals) and commands(b, point, rivals) {
    spec t = if a == b {
      Ratio { top: 0, bottom: 1 }
    } else {
      Ratio { top: meeting_top(a, b, point), bottom: meeting_bottom(a, b, point) }
    }

    meeting_is_on_table(a, b, point, t.top, t.bottom)
    prove every rival in rivals { allows(rival_limit(a, b, rival), t.top, t.bottom) } by {
      meeting_is_clear_of_rival(a, b, rival, point, t.top, t.bottom)
    }
  }
}

spec fn is_meeting(a: Spot, b: Spot, point: Point, top: Int, bottom: Int) -> Bool {
  if a == b {
    top == 0 and bottom == 1
  } else {
    top == meeting_top(a, b, point) and bottom == meeting_bottom(a, b, point)
  }
}

proof fn meeting_is_on_table(a: Spot, b: Spot, point: Point, top: Int, bottom: Int) {
  require is_on_table(point) and is_meeting(a, b, point, top, bottom)
  claim all_allow(edge_limits(a, b), top, bottom)

  if a != b {
    spec far = if lead(a, b, point) > 0 { b } else { a }
    spec pull = lead(a, b, point).abs()
    spec span = a.squared_distance(b)
    prove (a.x + b.x) * bottom + (a.y - b.y) * top == 2 * (pull * far.x + span * point.x)
    prove (a.y + b.y) * bottom + (b.x - a.x) * top == 2 * (pull * far.y + span * point.y)

    // A blend of two points that are inside an edge is inside it too. That goes for all four edges.
    blend_is_positive(pull, far.y, span, point.y)
    blend_is_positive(pull, far.x, span, point.x)
    blend_is_positive(pull, width - far.x, span, width * point.scale - point.x)
    blend_is_positive(pull, height - far.y, span, height * point.scale - point.y)
  }
}

proof fn meeting_is_clear_of_rival(
  a: Spot,
  b: Spot,
  rival: Spot,
  point: Point,
  top: Int,
  bottom: Int,
) {
  require point.scale > 0 and is_meeting(a, b, point, top, bottom)
  require gap(point, a) < gap(point, rival) and gap(point, b) < gap(point, rival)
  claim allows(rival_limit(a, b, rival), top, bottom)

  if a != b {
    spec far = if lead(a, b, point) > 0 { b } else { a }
    spec pull = lead(a, b, point).abs()
    spec span = a.squared_distance(b)
    spec limit = rival_limit(a, b, rival)
    lead_compares_gaps(far, rival, point)
    prove limit.base * bottom + limit.slope * top
      == pull * far.squared_distance(rival) + span * lead(far, rival, point)
    blend_is_positive(pull, far.squared_distance(rival), span, lead(far, rival, point))
  }
}

proof fn blend_is_positive(u: Int, x: Int, v: Int, y: Int) {
  require u >= 0 and x >= 0 and v > 0 and y > 0
  claim u * x + v * y > 0
}
