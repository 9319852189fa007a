// Room for a cap to rest. A slide works in floats, and can leave a cap that's squeezed a little way
// into another, so the last word on where a cap stops is in whole numbers.
import ./cloth { Across, Cap, Down, Spot, cap_radius, cap_width }
import ./dinner { Plate }

// No two caps overlap. Each is 60 mm across.
pub spec fn are_apart(caps: [Cap]) -> Bool {
  every later in 0..caps.size {
    every earlier in 0..later { caps[earlier].at.squared_distance(caps[later].at) >= 60 * 60 }
  }
}

// A cap here would overlap no other, and no plate.
spec fn overlaps_nothing(spot: Spot, others: [Spot], plates: [Plate]) -> Bool {
  others.all(other => spot.squared_distance(other) >= 60 * 60)
    and plates.all(plate => spot.squared_distance(plate.at) >= (plate.dish.radius + 30).pow(2))
}

fn has_room(spot: Spot, others: [Spot], plates: [Plate]) -> Bool {
  others.all(other => spot.squared_distance(other) >= cap_width * cap_width)
    and plates.all(
      plate => spot.squared_distance(plate.at) >= (plate.dish.radius + cap_radius).pow(2)
    )
}

// The spot with room that's the fewest steps from `wanted`, going across and down. It's none if
// that would take more than `reach`.
pub fn nearest_room(wanted: Spot, reach: Int, others: [Spot], plates: [Plate]) -> Spot? {
  claim if result is some(spot) { overlaps_nothing(spot, others, plates) }
  claim if overlaps_nothing(wanted, others, plates) { result == wanted }

  if has_room(wanted, others, plates) { return wanted }
  for steps in 1..=reach {
    for dx in -steps..=steps {
      for dy in [dx.abs() - steps, steps - dx.abs()] {
        x = Across.of(wanted.x + dx) else continue
        y = Down.of(wanted.y + dy) else continue
        if has_room(Spot { x, y }, others, plates) { return Spot { x, y } }
      }
    }
  }

  none
}
