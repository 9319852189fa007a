// The dishes, and how the table is laid.
import json { Json }
import random { Rng }
import ./cloth { Family, Spot, cap_radius, height, width }

// After the turkey, the dishes come in pairs of the same worth and size.
pub table Dish | label: Str        | points: Int | radius: Int {
  turkey       | "Roast turkey"    | 5           | 128
  pie          | "Cherry pie"      | 3           | 96
  cake         | "Chocolate cake"  | 3           | 96
  potatoes     | "Mashed potatoes" | 2           | 78
  corn         | "Sweet corn"      | 2           | 78
  rolls        | "Bread rolls"     | 2           | 78
  eggs         | "Deviled eggs"    | 2           | 78
  gravy        | "Gravy"           | 1           | 60
  cranberry    | "Cranberry sauce" | 1           | 60
  peas         | "Peas"            | 1           | 60
  sprouts      | "Sprouts"         | 1           | 60
}

pub Dish is Json

// A dish goes to whoever holds the spot at the center of its plate.
pub data Plate is Json { key dish: Dish, at: Spot }

pub type Dinner { pub readonly plates: List<Plate> }
  claim @plates.map(plate => plate.dish) == Dish.all

pub Dinner is Json

// The spots are in the order of `Dish.all`.
pub fn Dinner.at(spots: [Spot]) -> Dinner {
  require spots.size == Dish.all.size

  Dinner { plates: Dish.all.map(dish => Plate { dish, at: spots[Int(dish)] }) }
}

const middle = Spot { x: width / 2, y: height / 2 }

// There's room for a cap between any two plates, and between a plate and the edge.
const elbow_room = 90

// No plate's center is nearer than this to an end of the table.
const end_margin = 480

// The turkey stands in the middle, and the two dishes of each pair stand opposite each other, so
// the table is the same from both seats.
pub fn Dinner.lay(seed: Int) -> Dinner {
  var rng = random.new(seed)
  loop {
    plates = try_laying(edit rng) else continue
    if has_open_lanes(plates) { return Dinner.at(plates.map(plate => plate.at)) }
  }
}

fn try_laying(edit rng: Rng) -> List<Plate>? {
  var plates: List<Plate> = [Plate { dish: :turkey, at: middle }]
  for pair in Dish.all[1..].chunks(2) {
    at = try find_room(edit rng, pair[0], plates)
    plates.push(Plate { dish: pair[0], at })
    plates.push(Plate { dish: pair[1], at: Spot { x: width - at.x, y: height - at.y } })
  }

  plates
}

fn find_room(edit rng: Rng, dish: Dish, plates: [Plate]) -> Spot? {
  side_margin = dish.radius + elbow_room
  for _ in 0..30 {
    at = Spot {
      x: rng.between(end_margin, width - end_margin),
      y: rng.between(side_margin, height - side_margin),
    }

    if plates.all(plate => has_room(dish, at, plate)) { return at }
  }

  none
}

fn has_room(dish: Dish, at: Spot, other: Plate) -> Bool {
  least = dish.radius + other.dish.radius + elbow_room
  at.squared_distance(other.at) >= least * least
}

// A straight shot can get into the far half on each side of the turkey.
fn has_open_lanes(plates: [Plate]) -> Bool {
  [100, 700].all(top => {
    goals = List.filled_by(41, i => Spot { x: 1300, y: top + i * 10 })
    goals.count(goal => is_lane_open(goal, plates)) >= 5
  })
}

// An open lane lets a cap by with a little to spare.
const lane_margin = F64(cap_radius + 2)

fn is_lane_open(goal: Spot, plates: [Plate]) -> Bool {
  from = Family.town.tee().position()
  lane = goal.position() - from
  plates.all(plate => {
    toward = plate.at.position() - from
    nearest = lane * (toward.dot(lane) / lane.length_squared()).clamp(0.0, 1.0)
    (toward - nearest).length() > F64(plate.dish.radius) + lane_margin
  })
}
