// How caps slide and bounce. Distances are in millimeters, and times are in seconds. A slide moves
// in steps of a fixed length, so a flick ends the same way on any screen, and in the computer's
// head.
import vectors { vec2 }
import ./cloth { Cap, Family, Spot, Vector, cap_count, cap_radius, height, width }
import ./dinner { Dinner, Dish, Plate }
import ./room { are_apart, nearest_room }

part proofs/slide

pub const step_seconds = 1.0 / 240.0

const puck_radius = F64(cap_radius)
const friction = 1500.0
const plate_bounce = 0.8
const cap_bounce = 0.9

// Caps bounce this far short of touching, so that rounding their places seldom closes the gap.
const daylight = 1.5

// How far a cap slides for each point of power, if it hits nothing.
pub const reach_per_power = 24.0

// In tenths of a degree, to the right of straight ahead.
pub const widest_angle = 850
pub type Angle = Int where -widest_angle <= it <= widest_angle
pub type Power = Int where 1 <= it <= 100

pub data Flick { angle: Angle, power: Power }

// Which way a flick from this family's seat sends the cap.
pub fn Flick.heading(self, family: Family) -> Vector {
  radians = (F64(@angle) / 10.0).to_radians()
  vec2(radians.cos(), radians.sin()) * F64(family.forward())
}

// `hit_cap` has the struck cap's place in the slide's lineup.
pub type Mishap = hit_plate(Dish) | hit_cap(struck: Int) | fell(Family)

// Something to see and hear.
pub data Impact { mishap: Mishap, position: Vector, speed: F64 }

pub fn Impact.fallen(self) -> Family? {
  if @mishap is :fell(family) { family } else { none }
}

// A cap in motion. One that has fallen is left where it went over the edge.
data Puck { start: Cap, position: Vector, velocity: Vector }
data Rim { plate: Plate, center: Vector, radius: F64 }

fn Puck.at_rest(cap: Cap) -> Puck {
  Puck { start: cap, position: cap.at.position(), velocity: vec2(0.0, 0.0) }
}

fn Puck.cap(self) -> Cap { Cap { family: @start.family, at: nearest_spot(@position) } }

pub fn was_hit(index: Int, impacts: [Impact]) -> Bool {
  claim result == any impact in impacts { impact.mishap == :hit_cap(index) }

  impacts.any(impact => impact.mishap == :hit_cap(index))
}

pub spec fn falls(family: Family, impacts: [Impact]) -> Int {
  impacts.count(impact => impact.mishap == :fell(family))
}

// The last puck is the one that was flicked.
spec fn only_the_hit_have_moved(pucks: [Puck], impacts: [Impact]) -> Bool {
  every i in 0..pucks.size - 1 {
    was_hit(i, impacts) or identical(pucks[i], Puck.at_rest(pucks[i].start))
  }
}

spec fn off_table(family: Family, pucks: [Puck]) -> Int {
  pucks.count(puck => puck.start.family == family and not puck.is_on_table())
}

pub type Slide { pucks: List<Puck>, rims: List<Rim>, pub readonly impacts: List<Impact> = [] }
  claim only_the_hit_have_moved(@pucks, @impacts)
  claim every family: Family { falls(family, @impacts) == off_table(family, @pucks) }
  claim every impact in @impacts {
    (x, y) = (impact.position.x, impact.position.y)
    if impact.mishap is :fell(_) { not (0.0 < x < F64(width) and 0.0 < y < F64(height)) }
  }
  claim every puck in @pucks { puck.is_on_table() or not puck.is_moving() }
  claim every method { @lineup() == (old self).lineup() }

// The caps as they stood at the start, with the flicked one last.
pub spec fn Slide.lineup(self) -> [Cap] { @pucks.map(puck => puck.start) }

// Starts `flicked` on its way among the caps that are already there.
pub fn Slide.new(dinner: Dinner, caps: [Cap], flicked: Cap, flick: Flick) -> Slide {
  claim result.lineup() == caps + [flicked] and result.impacts.is_empty()

  speed = (2.0 * friction * reach_per_power * F64(flick.power)).sqrt()
  var pucks = caps.map(cap => Puck.at_rest(cap))
  pucks.push(Puck { ..Puck.at_rest(flicked), velocity: flick.heading(flicked.family) * speed })
  rims = dinner.plates.map(plate => Rim {
    plate,
    center: plate.at.position(),
    radius: F64(plate.dish.radius),
  })

  Slide { pucks, rims }
}

// The caps that are still on the table, in the order that they were flicked.
pub fn Slide.caps(self) -> List<Cap> {
  // A cap leaves only by falling, and none changes sides.
  claim every family: Family {
    cap_count(family, result) + falls(family, @impacts) == cap_count(family, @lineup())
  }

  claim every puck in @pucks {
    if puck.is_on_table() {
      result.has(Cap { ..puck.start, at: nearest_spot(puck.position) })
    }
  }

  // A cap stays put unless it's flicked or hit.
  claim every i in 0..@lineup().size - 1 { was_hit(i, @impacts) or result.has(@lineup()[i]) }

  prove every i in 0..@pucks.size - 1 {
    was_hit(i, @impacts) or (@pucks[i].is_on_table() and @pucks[i].cap() == @pucks[i].start)
  } by {
    resting_is_exact(@pucks[i].start)
  }

  @pucks.filter(puck => puck.is_on_table()).map(puck => puck.cap())
}

fn nearest_spot(position: Vector) -> Spot {
  Spot {
    x: position.x.round().to_int_clamped(1, width - 1),
    y: position.y.round().to_int_clamped(1, height - 1),
  }
}

pub fn Slide.is_over(self) -> Bool { not @pucks.any(puck => puck.is_moving()) }

pub fn Slide.finish(edit self) {
  claim @is_over()
  claim if are_apart(@lineup()) { are_apart(@caps()) }

  while not @is_over() { @step() }

  // The smallest nudges come first, so a cap that's boxed in waits for its neighbors to give way.
  for reach in 1..width + height {
    if @settle_all(reach) { return }
  }

  panic("a game's caps and plates can't cover the table")
}

fn Slide.settle_all(edit self, reach: Int) -> Bool {
  proved require @is_over()
  claim @is_over()
  claim if result and are_apart(@lineup()) { are_apart(@caps()) }

  var is_settled = true
  for i in 0..@pucks.size {
    invariant @is_over()
    invariant if is_settled {
      every j in 0..i {
        if @was_disturbed(j) { is_clear(j, @pucks) }
      }
    }

    if @was_disturbed(i) and @pucks[i].is_on_table() and not @settle(i, reach) {
      is_settled = false
    }
  }

  if is_settled {
    proof settled_caps_are_apart(self)
  }

  is_settled
}

fn Slide.was_disturbed(self, index: Int) -> Bool {
  index == @pucks.size - 1 or was_hit(index, @impacts)
}

// Puts a cap that has stopped on a whole millimeter, clear of everything else. Returns false if
// there's no such place within reach.
fn Slide.settle(edit self, index: Int, reach: Int) -> Bool {
  proved require 0 <= index < @pucks.size and @was_disturbed(index) and @pucks[index].is_on_table()
  claim if result { is_clear(index, @pucks) }
  claim identical(@impacts, old @impacts)
  claim identical(@pucks, (old @pucks).with_item_at(index, Puck {
    ..(old @pucks)[index],
    position: @pucks[index].position,
  }))

  claim @pucks[index].is_on_table()

  var others = List<Spot>()
  for i, puck in @pucks {
    invariant every j in 0..i {
      if j != index and @pucks[j].is_on_table() { others.has(@pucks[j].cap().at) }
    }

    if i != index and puck.is_on_table() { others.push(puck.cap().at) }
  }

  at = nearest_room(@pucks[index].cap().at, reach, others, @rims.map(rim => rim.plate))
    else return false
  proof resting_is_exact(Cap { family: :town, at })
  @pucks[index].position = at.position()
  true
}

// Where the flicked cap goes, until it has covered this distance, stopped or fallen.
pub fn Slide.trace(edit self, distance: F64) -> List<Vector> {
  flicked = @pucks.size - 1
  var path: List<Vector> = [@pucks[flicked].position], covered = 0.0
  while covered < distance and @pucks[flicked].is_moving() {
    @step()
    if not @pucks[flicked].is_on_table() { break }
    covered += (@pucks[flicked].position - path[path.size - 1]).length()
    path.push(@pucks[flicked].position)
  }

  path
}

pub fn Slide.step(edit self) {
  for i in 0..@pucks.size {
    if @pucks[i].is_moving() { @advance(i) }
  }
}

fn Slide.advance(edit self, index: Int) {
  proved require 0 <= index < @pucks.size and @pucks[index].is_moving()

  var puck = @pucks[index]
  puck.glide()
  for other in 0..@pucks.size {
    if other == index { continue }
    if puck.strike(edit @pucks[other], other) is some(impact) { @impacts.push(impact) }
  }

  for rim in @rims {
    if puck.bounce_off(rim) is some(impact) { @impacts.push(impact) }
  }

  if not puck.is_on_table() { @impacts.push(puck.fall()) }
  @pucks[index] = puck
}

fn Puck.fall(edit self) -> Impact {
  speed = @velocity.length()
  @velocity = vec2(0.0, 0.0)
  Impact { mishap: :fell(@start.family), position: @position, speed }
}

// A cap tips off once its center is over the edge.
fn Puck.is_on_table(self) -> Bool {
  0.0 < @position.x < F64(width) and 0.0 < @position.y < F64(height)
}

fn Puck.is_moving(self) -> Bool { @velocity.x != 0.0 or @velocity.y != 0.0 }

fn Puck.glide(edit self) {
  speed = @velocity.length()
  slowed = @velocity * (max(speed - friction * step_seconds, 0.0) / speed)
  @position += (@velocity + slowed) * (step_seconds / 2.0)
  @velocity = slowed
}

// If two circles overlap, this is the way from the first's center to the second's.
fn contact(from: Vector, to: Vector, reach: F64) -> Vector? {
  (dx, dy) = (to.x - from.x, to.y - from.y)
  if dx * dx + dy * dy >= reach * reach { return none }
  vec2(dx, dy).normalize() else vec2(0.0, 1.0)
}

fn Puck.bounce_off(edit self, rim: Rim) -> Impact? {
  outward = try contact(rim.center, @position, rim.radius + puck_radius + daylight)
  @position = rim.center + outward * (rim.radius + puck_radius + daylight)
  closing = -@velocity.dot(outward)
  if closing <= 0.0 { return none }
  @velocity += outward * (closing * (1.0 + plate_bounce))
  Impact {
    mishap: :hit_plate(rim.plate.dish),
    position: rim.center + outward * rim.radius,
    speed: closing,
  }
}

// The moving cap is the one that backs out of an overlap, so that it can't press the other into a
// plate.
fn Puck.strike(edit self, edit struck: Puck, index: Int) -> Impact? {
  along = try contact(@position, struck.position, 2.0 * puck_radius + daylight)
  if not struck.is_on_table() { return none }
  @position = struck.position - along * (2.0 * puck_radius + daylight)
  closing = (@velocity - struck.velocity).dot(along)

  // Friction would stop a gentler push within a step. Caps in a jam could hand one round for ever.
  if closing <= friction * step_seconds { return none }

  push = along * (closing * (1.0 + cap_bounce) / 2.0)
  @velocity -= push
  struck.velocity += push
  touch = struck.position - along * puck_radius
  Impact { mishap: :hit_cap(index), position: touch, speed: closing }
}
