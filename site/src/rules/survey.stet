// What the caps on the table say about each spot. A survey is made afresh from the caps each time,
// so it can't remember one that has moved or fallen.
import ./cloth { Cap, Family, Spot, holder, holds }
import ./crossing { Point, commands }
import ./territory { Territory, connects }

pub type Verdict = won(Family) | stranded(Family) | neutral

pub spec fn spots_of(family: Family, caps: [Cap]) -> [Spot] {
  caps.filter(cap => cap.family == family).map(cap => cap.at)
}

// The route goes from the family's seat to the spot, without leaving their territory.
pub spec fn leads_to(route: [Point], spot: Spot, family: Family, caps: [Cap]) -> Bool {
  connects(route, family.seat(), spot, spots_of(family, caps), spots_of(family.rival(), caps))
}

// The rules of the game, which say what the verdict on a spot has to be.
pub spec fn is_just(verdict: Verdict, spot: Spot, caps: [Cap]) -> Bool {
  match verdict {
    :won(family) => holds(family, spot, caps)
      and any route: List<Point> { leads_to(route, spot, family, caps) }
    :stranded(family) => holds(family, spot, caps)
      and every route: List<Point> { not leads_to(route, spot, family, caps) }
    :neutral => not holds(:town, spot, caps) and not holds(:country, spot, caps)
  }
}

spec fn is_territory_of(territory: Territory, family: Family, caps: [Cap]) -> Bool {
  territory.seat == family.seat()
    and territory.own == spots_of(family, caps)
    and territory.rivals == spots_of(family.rival(), caps)
}

pub type Survey { pub readonly caps: List<Cap>, town: Territory, country: Territory }
  claim is_territory_of(@town, :town, @caps) and is_territory_of(@country, :country, @caps)

pub fn Survey.new(take caps: List<Cap>) -> Survey {
  claim result.caps == caps

  town = caps.filter(cap => cap.family == :town).map(cap => cap.at)
  country = caps.filter(cap => cap.family == :country).map(cap => cap.at)
  Survey {
    caps,
    town: Territory(Family.town.seat(), town, country),
    country: Territory(Family.country.seat(), country, town),
  }
}

fn Survey.territory(self, family: Family) -> read Territory {
  if family == :town { @town } else { @country }
}

// The cap is on the table, and it's nearer to the spot than any of the other family's.
pub spec fn is_on_land_of(cap: Cap, spot: Spot, caps: [Cap]) -> Bool {
  caps.has(cap) and every other in caps {
    other.family == cap.family or spot.squared_distance(cap.at) < spot.squared_distance(other.at)
  }
}

// Is the land round this cap joined to its family's seat? If not, it's drawn in stripes.
pub fn Survey.supplies(self, cap: Cap) -> Bool {
  claim every spot: Spot {
    if is_on_land_of(cap, spot, @caps) and @verdict(spot) returns verdict {
      verdict == if result { :won(cap.family) } else { :stranded(cap.family) }
    }
  }

  prove every spot: Spot {
    if is_on_land_of(cap, spot, @caps) {
      holds(cap.family, spot, @caps)
        and spots_of(cap.family, @caps).has(cap.at)
        and commands(cap.at, Point.of(spot), spots_of(cap.family.rival(), @caps))
    }
  } by {
    land_is_commanded(cap, spot, @caps)
  }

  @territory(cap.family).supplies(cap.at)
}

// A way to the spot from the seat of whoever holds it. There's one exactly if the spot is won.
pub fn Survey.route_to(self, spot: Spot) -> List<Point>? {
  claim (result is not none) == any family: Family { is_just(:won(family), spot, @caps) }
  claim if result is some(route) {
    any family: Family {
      holds(family, spot, @caps) and leads_to(route, spot, family, @caps)
    }
  }

  @territory(try holder(spot, @caps)).route_to(spot)
}

pub fn Survey.verdict(self, spot: Spot) -> Verdict {
  claim is_just(result, spot, @caps)

  family = holder(spot, @caps) else return :neutral
  if @territory(family).route_to(spot) is none { :stranded(family) } else { :won(family) }
}

// The thread on the cloth never contradicts a dish's flag.
pub proof fn only_what_is_won_has_a_route(survey: Survey, spot: Spot) {
  claim (survey.route_to(spot) is not none) == (survey.verdict(spot) is :won(_))
}

// Routes are made of points that a cap commands. At a spot, that's the same as the family holding
// it.
proof fn commanding_is_holding(cap: Spot, spot: Spot, family: Family, caps: [Cap]) {
  require spots_of(family, caps).has(cap)
  require commands(cap, Point.of(spot), spots_of(family.rival(), caps))
  claim holds(family, spot, caps)

  prove every other in caps {
    if other.family != family { spot.squared_distance(cap) < spot.squared_distance(other.at) }
  }
}

proof fn land_is_commanded(cap: Cap, spot: Spot, caps: [Cap]) {
  require is_on_land_of(cap, spot, caps)
  claim spots_of(cap.family, caps).has(cap.at)
  claim commands(cap.at, Point.of(spot), spots_of(cap.family.rival(), caps))
}

// These two don't mention routes, so they'd catch a slip in what counts as one.
pub proof fn losing_the_seat_loses_everything(survey: Survey, family: Family, spot: Spot) {
  require not holds(family, family.seat(), survey.caps)
  claim survey.verdict(spot) != :won(family)

  spec rivals = spots_of(family.rival(), survey.caps)
  prove every cap in spots_of(family, survey.caps) {
    not commands(cap, Point.of(family.seat()), rivals)
  } by {
    if commands(cap, Point.of(family.seat()), rivals) {
      commanding_is_holding(cap, family.seat(), family, survey.caps)
    }
  }

  prove every route: List<Point> { not leads_to(route, spot, family, survey.caps) }
}

pub proof fn nothing_is_stranded_without_a_rival(survey: Survey, family: Family, spot: Spot) {
  require not survey.caps.is_empty() and every cap in survey.caps { cap.family == family }
  claim survey.verdict(spot) == :won(family)

  prove leads_to([Point.of(family.seat()), Point.of(spot)], spot, family, survey.caps)
}
