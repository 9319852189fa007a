// What the proofs in slide.stet need to know about floats.
part of slide

fn is_exact(n: Int, size: Int) -> Bool {
  0.0 < F64(n) < F64(size) and F64(n).round().to_int_clamped(1, size - 1) == n
}

fn all_exact(size: Int) -> Bool {
  claim if result {
    every n in 1..size { is_exact(n, size) }
  }

  for n in 1..size {
    if not is_exact(n, size) { return false }
  }

  true
}

// The prover knows too little about rounding, so the build tries each number.
const is_table_exact: Bool = all_exact(width) and all_exact(height)

// Whole millimeters survive the trip through floats.
proof fn resting_is_exact(cap: Cap) {
  claim Puck.at_rest(cap).is_on_table()
  claim Puck.at_rest(cap).cap() == cap

  prove is_table_exact
  prove is_exact(cap.at.x, width) and is_exact(cap.at.y, height)
}
