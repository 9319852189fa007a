// How caps slide and bounce. Distances are in millimeters, and times are in seconds. A slide moves
// in steps of a fixed length, so a flick ends the same way on any screen, and in the computer's
// head.
import vectors { vec2 }
import ./cloth { Cap, Family, Spot, Vector, height, width }
import ./dinner { Dinner, Dish }

pub const cap_radius = 30.0
pub const step_seconds = 1.0 / 240.0

const friction = 1500.0
const plate_bounce = 0.8
const cap_bounce = 0.9

// How far a cap slides for each point of power, if it hits nothing.
pub const reach_per_power = 24.0

// In tenths of a degree, to the right of straight ahead.
pub const widest_angle = 850
pub type Angle = Int where -widest_angle <= it <= widest_angle
pub type Power = Int where 1 <= it <= 100

pub data Flick { angle: Angle, power: Power }

// Which way a flick from this family's seat sends the cap.
pub fn Flick.heading(self, family: Family) -> Vector {
  radians = (F64(@angle) / 10.0).to_radians()
  vec2(radians.cos(), radians.sin()) * if family == :town { 1.0 } else { -1.0 }
}

pub type Mishap = hit_plate(Dish) | hit_cap | fell(Family)

// Something to see and hear.
pub data Impact { mishap: Mishap, position: Vector, speed: F64 }

pub fn Impact.fallen(self) -> Family? {
  if @mishap is :fell(family) { family } else { none }
}

data Puck { family: Family, position: Vector, velocity: Vector = vec2(0.0, 0.0) }
data Rim { dish: Dish, center: Vector, radius: F64 }

pub type Slide { pucks: List<Puck>, rims: List<Rim>, pub readonly impacts: List<Impact> = [] }

// Starts `flicked` on its way among the caps that are already there.
pub fn Slide.new(dinner: Dinner, caps: [Cap], flicked: Cap, flick: Flick) -> Slide {
  speed = (2.0 * friction * reach_per_power * F64(flick.power)).sqrt()
  var pucks = caps.map(cap => Puck { family: cap.family, position: cap.at.position() })
  pucks.push(Puck {
    family: flicked.family,
    position: flicked.at.position(),
    velocity: flick.heading(flicked.family) * speed,
  })

  rims = dinner.plates.map(plate => Rim {
    dish: plate.dish,
    center: plate.at.position(),
    radius: F64(plate.dish.radius),
  })

  Slide { pucks, rims }
}

// The caps that are still on the table, in the order that they were flicked.
pub fn Slide.caps(self) -> List<Cap> {
  @pucks.map(puck => Cap { family: puck.family, at: nearest_spot(puck.position) })
}

fn nearest_spot(position: Vector) -> Spot {
  Spot {
    x: position.x.round().to_int_clamped(1, width - 1),
    y: position.y.round().to_int_clamped(1, height - 1),
  }
}

pub fn Slide.is_over(self) -> Bool { not @pucks.any(puck => puck.is_moving()) }

pub fn Slide.finish(edit self) {
  while not @is_over() { @step() }
}

// Where the flicked cap goes, until it has covered this distance, stopped or fallen.
pub fn Slide.trace(edit self, distance: F64) -> List<Vector> {
  flicked = @pucks.size - 1
  var path: List<Vector> = [@pucks[flicked].position], covered = 0.0
  while covered < distance and @pucks[flicked].is_moving() {
    @step()
    if @pucks.size <= flicked { break }
    covered += (@pucks[flicked].position - path[path.size - 1]).length()
    path.push(@pucks[flicked].position)
  }

  path
}

pub fn Slide.step(edit self) {
  for i in 0..@pucks.size {
    if not @pucks[i].is_moving() { continue }
    @pucks[i].glide()
    for other in 0..@pucks.size {
      if other != i { @collide(i, other) }
    }

    for rim in @rims {
      if @pucks[i].bounce_off(rim) is some(impact) { @impacts.push(impact) }
    }
  }

  if not @pucks.all(puck => puck.is_on_table()) { @drop_the_fallen() }
}

fn Slide.drop_the_fallen(edit self) {
  for puck in @pucks {
    if puck.is_on_table() { continue }
    @impacts.push(Impact {
      mishap: :fell(puck.family),
      position: puck.position,
      speed: puck.velocity.length(),
    })
  }

  @pucks.retain(puck => puck.is_on_table())
}

// A cap tips off once its center is over the edge.
fn Puck.is_on_table(self) -> Bool {
  0.0 < @position.x < F64(width) and 0.0 < @position.y < F64(height)
}

fn Puck.is_moving(self) -> Bool { @velocity.x != 0.0 or @velocity.y != 0.0 }

fn Puck.glide(edit self) {
  speed = @velocity.length()
  slowed = @velocity * (max(speed - friction * step_seconds, 0.0) / speed)
  @position += (@velocity + slowed) * (step_seconds / 2.0)
  @velocity = slowed
}

// If two circles overlap, this is the way from the first's center to the second's.
fn contact(from: Vector, to: Vector, reach: F64) -> Vector? {
  (dx, dy) = (to.x - from.x, to.y - from.y)
  if dx * dx + dy * dy >= reach * reach { return none }
  vec2(dx, dy).normalize() else vec2(0.0, 1.0)
}

fn Puck.bounce_off(edit self, rim: Rim) -> Impact? {
  outward = try contact(rim.center, @position, rim.radius + cap_radius)
  @position = rim.center + outward * (rim.radius + cap_radius)
  closing = -@velocity.dot(outward)
  if closing <= 0.0 { return none }
  @velocity += outward * (closing * (1.0 + plate_bounce))
  Impact {
    mishap: :hit_plate(rim.dish),
    position: rim.center + outward * rim.radius,
    speed: closing,
  }
}

// The moving cap is the one that backs out of an overlap, so that it can't press the other into a
// plate.
fn Slide.collide(edit self, moving: Int, struck: Int) {
  target = @pucks[struck].position
  along = contact(@pucks[moving].position, target, 2.0 * cap_radius) else return
  @pucks[moving].position = target - along * (2.0 * cap_radius)
  closing = (@pucks[moving].velocity - @pucks[struck].velocity).dot(along)
  if closing <= 0.0 { return }

  push = along * (closing * (1.0 + cap_bounce) / 2.0)
  @pucks[moving].velocity -= push
  @pucks[struck].velocity += push
  @impacts.push(Impact { mishap: :hit_cap, position: target - along * cap_radius, speed: closing })
}
