// Finds a fraction that's inside a set of limits, in exact arithmetic. crossing.stet uses it to
// find a way from one cap's land to another's.

// This is more than the square of the table's diagonal, and small enough to multiply safely.
pub type Term = Int where -10_000_000 <= it <= 10_000_000

// Allows each number t for which base + slope * t is above zero.
pub data Limit { base: Term, slope: Term }

pub data Fraction { top: Int, bottom: Int }

// A fraction whose parts can be any size.
pub spec data Ratio { top: Int, bottom: Int }

pub spec fn allows(limit: Limit, top: Int, bottom: Int) -> Bool {
  limit.base * bottom + limit.slope * top > 0
}

pub spec fn all_allow(limits: [Limit], top: Int, bottom: Int) -> Bool {
  bottom > 0 and every limit in limits { allows(limit, top, bottom) }
}

const no_limit = Limit { base: 1, slope: 0 }

// Returns a fraction that all the limits allow, which is zero if that will do.
pub fn solve(limits: [Limit]) -> Fraction? {
  claim if result is some(t) { all_allow(limits, t.top, t.bottom) }
  claim if result is none {
    every t: Ratio { not all_allow(limits, t.top, t.bottom) }
  }

  if limits.all(limit => limit.base > 0) { return Fraction { top: 0, bottom: 1 } }

  // The mediant of two fractions lies strictly between them, if anything does.
  low = tightest(limits, 1)
  high = tightest(limits, -1)
  (top, bottom) = (high.base - low.base, low.slope - high.slope)
  prove every t: Ratio {
    if all_allow(limits, t.top, t.bottom) { all_allow(limits, top, bottom) }
  }

  is_allowed = bottom > 0 and limits.all(limit => limit.base * bottom + limit.slope * top > 0)
  if is_allowed { Fraction { top, bottom } } else { none }
}

// Of the limits whose slope has this sign, `best` allows the least.
spec fn is_tightest(best: Limit, limits: [Limit], sign: Int) -> Bool {
  (best == no_limit or (best.slope * sign > 0 and limits.has(best))) and every limit in limits {
    if limit.slope * sign > 0 { not is_tighter(limit, best, sign) }
  }
}

fn is_tighter(a: Limit, b: Limit, sign: Int) -> Bool {
  if sign > 0 { a.base * b.slope < b.base * a.slope } else { a.base * b.slope > b.base * a.slope }
}

fn tightest(limits: [Limit], sign: Int) -> Limit {
  require sign == 1 or sign == -1
  claim is_tightest(result, limits, sign)

  var best = no_limit
  for limit in limits {
    if limit.slope * sign > 0 and is_tighter(limit, best, sign) { best = limit }
  }

  best
}
