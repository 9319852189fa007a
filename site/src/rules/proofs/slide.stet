// The lemmas behind slide.stet. None of this is built into the page.
part of slide

fn is_exact(n: Int, size: Int) -> Bool {
  0.0 < F64(n) < F64(size) and F64(n).round().to_int_clamped(1, size - 1) == n
}

fn all_exact(size: Int) -> Bool {
  claim if result {
    every n in 1..size { is_exact(n, size) }
  }

  for n in 1..size {
    if not is_exact(n, size) { return false }
  }

  true
}

// The prover knows too little about rounding, so the build tries each number.
const is_table_exact: Bool = all_exact(width) and all_exact(height)

// Whole millimeters survive the trip through floats.
proof fn resting_is_exact(cap: Cap) {
  claim Puck.at_rest(cap).is_on_table()
  claim Puck.at_rest(cap).cap() == cap

  prove is_table_exact
  prove is_exact(cap.at.x, width) and is_exact(cap.at.y, height)
}

spec fn is_clear(index: Int, pucks: [Puck]) -> Bool {
  every i, other in pucks {
    if i != index
        and 0 <= index < pucks.size
        and pucks[index].is_on_table()
        and other.is_on_table() {
      pucks[index].cap().at.squared_distance(other.cap().at) >= 60 * 60
    }
  }
}

// Of any two caps, either one has been settled clear of the other, or neither has moved.
proof fn settled_caps_are_apart(slide: Slide) {
  spec pucks = slide.pucks

  require every i in 0..pucks.size {
    if slide.was_disturbed(i) { is_clear(i, pucks) }
  }

  claim if are_apart(slide.lineup()) { are_apart(caps_of(pucks)) }

  if are_apart(slide.lineup()) {
    prove every i in 0..pucks.size {
      if not slide.was_disturbed(i) { pucks[i].cap() == slide.lineup()[i] }
    } by {
      resting_is_exact(pucks[i].start)
    }

    clear_pucks_are_apart(pucks)
  }
}

spec fn caps_of(pucks: [Puck]) -> [Cap] {
  pucks.filter(puck => puck.is_on_table()).map(puck => puck.cap())
}

proof fn clear_pucks_are_apart(pucks: [Puck]) {
  require every i in 0..pucks.size { is_clear(i, pucks) }
  claim are_apart(caps_of(pucks))

  if pucks.size > 0 { clear_pucks_are_apart(pucks[..pucks.size - 1]) }
}
