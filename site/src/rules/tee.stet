// Where the next cap waits to be flicked.
import ./cloth { Cap, Family, Spot }

part proofs/tee

// That's a cap's width, and a little daylight.
fn is_blocked(place: Spot, caps: [Cap]) -> Bool {
  caps.any(cap => cap.at.squared_distance(place) <= 62 * 62)
}

// These are to the right of whoever flicks, so that the two seats play alike.
const asides = [
  0, 70, -70, 140, -140, 210, -210, 280, -280, 350, -350, 420, -420, 490, -490, 560, -560,
]

// The tee comes first, then the places beside it, and then a row behind those.
fn waiting_places(family: Family) -> List<Spot> {
  tee = family.tee()
  forward = if family == :town { 1 } else { -1 }
  asides.map(aside => Spot { x: tee.x, y: tee.y + aside * forward })
    + asides.map(aside => Spot { x: tee.x - 130 * forward, y: tee.y + aside * forward })
}

pub fn place_to_wait(family: Family, caps: [Cap]) -> Spot {
  proved require caps.size < 18
  claim never panics
  claim not is_blocked(result, caps)
  claim if not is_blocked(family.tee(), caps) { result == family.tee() }
  claim if family == :town { result.x <= 180 } else { result.x >= 1820 }

  proof some_place_is_free(family, caps)
  waiting_places(family).first_where(place => not is_blocked(place, caps))
    else panic("there are more places than the caps can block")
}
