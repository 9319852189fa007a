// The shape of each cap's patch of the cloth. This is only for drawing, so it can use floats.
import vectors { vec2 }
import ../rules/cloth { Cap, Family, Vector, height, width }

// `beyond` is whose patch lies across the side that starts at this corner. It's none along the
// table's edge.
data Corner { position: Vector, beyond: Family? = none }

pub type Patch { pub readonly cap: Cap, corners: List<Corner> }

// Each patch starts as the whole table, and every other cap cuts away the part that's nearer to it.
pub fn patches(caps: [Cap]) -> List<Patch> {
  (right, bottom) = (F64(width), F64(height))
  whole_table = [vec2(0.0, 0.0), vec2(right, 0.0), vec2(right, bottom), vec2(0.0, bottom)]
  caps.map(cap => {
    var corners = whole_table.map(position => Corner { position })
    for other in caps {
      if other != cap { corners = cut(corners, cap.at.position(), other) }
    }

    Patch { cap, corners }
  })
}

fn cut(corners: [Corner], center: Vector, other: Cap) -> List<Corner> {
  halfway = center.mix(other.at.position(), 0.5)
  outward = other.at.position() - center
  var kept = List<Corner>()
  for i, corner in corners {
    next = corners[(i + 1) % corners.size].position
    (here, there) = ((corner.position - halfway).dot(outward), (next - halfway).dot(outward))
    if here < 0.0 { kept.push(corner) }
    if (here < 0.0) != (there < 0.0) {
      position = corner.position.mix(next, here / (here - there))
      kept.push(Corner { position, beyond: if here < 0.0 { other.family } else { corner.beyond } })
    }
  }

  kept
}

// A position as SVG writes it.
pub fn pair(position: Vector) -> Text { "{position.x.round_to(1)},{position.y.round_to(1)}" }

// A path round each of the patches.
pub fn outlines(patches: [Patch]) -> Text {
  shapes = patches.filter(patch => not patch.corners.is_empty())
  shapes.map(patch => "M{patch.corners.map(corner => pair(corner.position)).join(" ")}Z").join("")
}

// A path along every side that has Town's land on one hand and Country's on the other.
pub fn border(patches: [Patch]) -> Text {
  var path = ""
  for patch in patches {
    if patch.cap.family != :town { continue }
    for i, corner in patch.corners {
      next = patch.corners[(i + 1) % patch.corners.size]
      if corner.beyond == Family.country {
        path.add("M{pair(corner.position)} {pair(next.position)}")
      }
    }
  }

  path
}
