// The tablecloth, and who holds each point of it. Everything here is in whole numbers, so a tie is
// an exact tie, and never an accident of rounding.
import json { Json }
import vectors { Vec2, vec2 }

// The table's size, in millimeters.
pub const width = 2000
pub const height = 1200

// A cap's size. The claims spell out their own numbers for it, so that a slip here can't pass.
pub const cap_radius = 30
pub const cap_width = 2 * cap_radius

// The two branches of the family.
pub table Family | label: Str {
  town           | "Town"
  country        | "Country"
}

pub Family is Json

pub fn Family.rival(self) -> Family {
  if self == :town { :country } else { :town }
}

pub type Across = Int where 0 < it < width
pub type Down = Int where 0 < it < height

// A place on the table, to the nearest millimeter.
pub data Spot is Json { x: Across, y: Down }

// Sliding and drawing need finer positions than spots, but no verdict depends on those.
pub type Vector = Vec2<F64>

pub fn Spot.position(self) -> Vector { vec2(F64(@x), F64(@y)) }

// A bottle cap that's on the table.
pub data Cap is Json { family: Family, at: Spot }

pub fn cap_count(family: Family, caps: [Cap]) -> Int { caps.count(cap => cap.family == family) }

// Town sits at the left end of the table, and Country at the right.
pub table Family.seat(self) -> Spot {
  :town    => Spot { x: 60, y: 600 }
  :country => Spot { x: 1940, y: 600 }
}

// Which way a family faces along the table, as a step in x. The same step in y is to its right.
pub table Family.forward(self) -> Int {
  :town    => 1
  :country => -1
}

// Where a family flicks from, which is just in front of its seat.
pub table Family.tee(self) -> Spot {
  :town    => Spot { x: 180, y: 600 }
  :country => Spot { x: 1820, y: 600 }
}

pub fn Spot.squared_distance(self, other: Spot) -> Int {
  (@x - other.x) * (@x - other.x) + (@y - other.y) * (@y - other.y)
}

// A family holds a spot if it has a cap that's nearer to it than all of the other family's.
pub spec fn holds(family: Family, spot: Spot, caps: [Cap]) -> Bool {
  any cap in caps {
    cap.family == family and every other in caps {
      other.family == family or spot.squared_distance(cap.at) < spot.squared_distance(other.at)
    }
  }
}

// Whose cap is nearest? It's none for a tie between the families, and for a table with no caps.
pub fn holder(spot: Spot, caps: [Cap]) -> Family? {
  claim every family: Family { (result == family) == holds(family, spot, caps) }

  nearest = try caps.min_by(cap => spot.squared_distance(cap.at))
  distance = spot.squared_distance(nearest.at)
  is_tied =
    caps.any(cap => cap.family != nearest.family and spot.squared_distance(cap.at) == distance)
  if is_tied { none } else { nearest.family }
}
