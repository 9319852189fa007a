import random
import ./cloth { country, town }
import ./dinner { plain_dinner }

fn finished(caps: List<Cap>, flicked: Cap, angle: Angle, power: Power) -> Slide {
  var slide = Slide(plain_dinner(), caps, flicked, Flick { angle, power })
  slide.finish()
  slide
}

test "a cap that hits nothing slides 24 mm for each point of power" {
  expect finished([], town(180, 600), 0, 20).caps() == [town(660, 600)]
  expect finished([], country(1820, 600), 0, 10).caps() == [country(1580, 600)]
}

test "an angle is to the right of whoever flicks" {
  // 240 mm at 30 degrees is 208 along and 120 across.
  expect finished([], town(180, 600), 300, 10).caps() == [town(388, 720)]
  expect finished([], country(1820, 600), 300, 10).caps() == [country(1612, 480)]
}

test "a cap bounces back off the turkey" {
  // It has 298 mm left in it at the rim, and keeps 64% of that.
  slide = finished([], town(180, 600), 0, 40)
  expect slide.impacts.map(impact => impact.mishap) == [:hit_plate(:turkey)]
  expect (slide.caps()[0].at.x - (842 - 191)).abs() <= 4
}

test "a cap that's hit squarely takes the other's speed" {
  caps = finished([country(400, 600)], town(180, 600), 0, 20).caps()
  expect caps.map(cap => cap.family) == [:country, :town]
  expect (caps[0].at.x - (400 + 289)).abs() <= 4 and (caps[1].at.x - 339).abs() <= 1
}

test "a cap that goes over the edge is gone, whether it was flicked or hit" {
  own_goal = finished([], town(180, 600), 850, 26)
  expect own_goal.caps() == []
  expect own_goal.impacts.map(impact => impact.mishap) == [:fell(:town)]
  expect finished([], town(180, 600), 850, 25).caps() == [town(232, 1198)]

  takeout = finished([country(1940, 600)], town(1700, 600), 0, 20)
  expect takeout.caps().map(cap => cap.family) == [:town]
  expect takeout.impacts.map(impact => impact.mishap) == [:hit_cap(0), :fell(:country)]
}

test "every slide stops, with each cap on the table or on the floor, and none in a dish" (
  seed: u8,
  flicks: [Flick; 12],
) {
  dinner = Dinner.lay(seed)
  var caps = List<Cap>()
  for turn, flick in flicks {
    family = Family.all[turn % 2]
    var slide = Slide(dinner, caps, Cap { family, at: family.tee() }, flick)
    for _ in 0..480 { slide.step() }
    expect slide.is_over()
    expect slide.caps().size + slide.impacts.count(impact => impact.mishap is :fell(_))
      == caps.size + 1
    caps = slide.caps()
    for cap in caps {
      for plate in dinner.plates {
        expect cap.at.squared_distance(plate.at) >= (plate.dish.radius + 30).pow(2)
      }
    }
  }
}

test "a cap can fall off any of the four edges" {
  (cap, angle) = each(
    (town(1900, 100), 0),
    (country(100, 100), 0),
    (town(100, 100), -850),
    (town(100, 1100), 850),
  )
  expect finished([], cap, angle, 5).caps() == []
}

test "the guide carries on after the cap has knocked another off" {
  var slide =
    Slide(plain_dinner(), [country(200, 1195)], town(100, 1140), Flick { angle: 0, power: 60 })
  path = slide.trace(400.0)
  expect slide.impacts.map(impact => impact.mishap) == [:hit_cap(0), :fell(:country)]
  expect (path[path.size - 1] - path[0]).length() > 380.0
}

test "a cap that has fallen is in nobody's way" {
  // The second cap leaves the table close to where the first did.
  chaser = finished([country(1995, 600)], town(1700, 580), 0, 100)
  expect chaser.impacts.map(impact => impact.mishap) == [:hit_cap(0), :fell(:country), :fell(:town)]
}

// Caps in rows just in front of Town's tee, with gaps too small to pass through.
pub fn huddle(seed: Int) -> List<Cap> {
  var rng = random.new(seed)
  List.filled_by(12, i => Cap {
    family: Family.all[i % 2],
    at: Spot {
      x: 245 + i / 4 * 64 + rng.below(5),
      y: 490 + i % 4 * 64 + i / 4 * 16 + rng.below(5),
    },
  })
}

// The proofs take a slide's word for what was hit, so this watches where the caps really go.
fn expect_real_hits(seed: Int, flick: Flick) {
  var slide = Slide(plain_dinner(), huddle(seed), town(180, 600), flick)
  while not slide.is_over() {
    before = copy slide
    slide.step()
    for i, puck in slide.pucks {
      was = before.pucks[i]

      // The hardest flick covers just over 11 mm in a step.
      expect (puck.position - was.position).length() < 12.0
      if was.is_moving() or puck == was { continue }
      expect slide.impacts[before.impacts.size..].any(impact => impact.mishap == :hit_cap(i))
    }

    for impact in slide.impacts[before.impacts.size..] {
      if impact.mishap is not :hit_cap(_) { continue }

      // The striker is a radius and the daylight away, and came at most one step to get there.
      near = before.pucks.filter(puck => (puck.position - impact.position).length() < 31.5 + 11.2)
      expect near.size >= 2
    }
  }
}

test "a cap starts to move only when a moving one touches it, and none jumps" (
  seed: u8,
  flick: Flick,
) {
  expect_real_hits(seed, flick)
}

test "the hardest flick can hit a cap at the very end of a step" {
  expect_real_hits(42, Flick { angle: 5, power: 100 })
}

test "a jam of caps comes to a stop" {
  jam = [
    (478, 222), (420, 202), (447, 147), (538, 220), (460, 88), (422, 40), (508, 146), (496, 40),
    (394, 118), (382, 250), (397, 309), (336, 137), (513, 275),
  ]

  caps = jam.map(((x, y)) => country(x, y))
  var slide = Slide(Dinner.lay(121), caps, town(180, 600), Flick { angle: -479, power: 15 })
  for _ in 0..480 { slide.step() }
  expect slide.is_over()
}

test "a cap that stops inside another is nudged clear, and the other stays put" {
  var slide =
    Slide(plain_dinner(), [country(300, 600)], town(242, 600), Flick { angle: 0, power: 1 })
  slide.pucks[1].velocity = vec2(0.0, 0.0)
  slide.finish()
  expect slide.caps() == [country(300, 600), town(240, 600)]
}
