import ../rules/cloth { Spot, country, holder, town }

test "the border runs halfway between rival caps, and not between friends" {
  drawn = patches([town(100, 600), town(500, 600), country(900, 600)])
  expect border(drawn) == "M700,0 700,1200"
  expect outlines(drawn[..1]) == "M0,0 300,0 300,1200 0,1200Z"
}

test "a family that's alone has the whole cloth, and no border" {
  drawn = patches([country(5, 5)])
  expect outlines(drawn) == "M0,0 2000,0 2000,1200 0,1200Z" and border(drawn) == ""
}

// How far inside the patch a position is, which is below zero if it's outside.
fn depth(position: Vector, patch: Patch) -> F64 {
  var least = if patch.corners.size < 3 { -1.0 } else { 1e9 }
  for i, corner in patch.corners {
    side = patch.corners[(i + 1) % patch.corners.size].position - corner.position
    if side.length() > 1e-6 {
      least = min(least, side.cross(position - corner.position) / side.length())
    }
  }

  least
}

test "each spot is painted for the family that the rules give it to" (caps: List<Cap>, spot: Spot) {
  drawn = patches(caps)
  for patch in drawn {
    if depth(spot.position(), patch) > 1e-6 { expect holder(spot, caps) == patch.cap.family }
  }

  if holder(spot, caps) is some(family) {
    expect drawn.any(patch => patch.cap.family == family and depth(spot.position(), patch) > -1e-6)
  }
}
