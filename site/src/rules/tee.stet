// Where the next cap waits to be flicked.
import ./cloth { Cap, Family, Spot, cap_width }

part proofs/tee

// Every cap is more than 62 mm from this place, center to center.
spec fn is_free(place: Spot, caps: [Cap]) -> Bool {
  every cap in caps { cap.at.squared_distance(place) > 62 * 62 }
}

// A waiting cap has a little daylight round it.
const clearance = cap_width + 2

fn is_blocked(place: Spot, caps: [Cap]) -> Bool {
  caps.any(cap => cap.at.squared_distance(place) <= clearance * clearance)
}

// These are to the right of whoever flicks, so that the two seats play alike.
const asides = [
  0, 70, -70, 140, -140, 210, -210, 280, -280, 350, -350, 420, -420, 490, -490, 560, -560,
]

// The rows are so far apart that no cap can block a place in both.
const row_gap = 130

// The tee comes first, then the places beside it, and then a row behind those.
fn waiting_places(family: Family) -> List<Spot> {
  tee = family.tee()
  forward = family.forward()
  asides.map(aside => Spot { x: tee.x, y: tee.y + aside * forward })
    + asides.map(aside => Spot { x: tee.x - row_gap * forward, y: tee.y + aside * forward })
}

pub fn place_to_wait(family: Family, caps: [Cap]) -> Spot {
  proved require caps.size < 18
  claim never panics
  claim is_free(result, caps)
  claim if is_free(family.tee(), caps) { result == family.tee() }
  claim if family == :town { result.x <= 180 } else { result.x >= 1820 }

  proof some_place_is_free(family, caps)
  waiting_places(family).first_where(place => not is_blocked(place, caps))
    else panic("there are more places than the caps can block")
}
