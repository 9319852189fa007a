import ./cloth { country, town }
import ./dinner { plain_dinner }

fn finished(caps: List<Cap>, flicked: Cap, angle: Angle, power: Power) -> Slide {
  var slide = Slide(plain_dinner(), caps, flicked, Flick { angle, power })
  slide.finish()
  slide
}

test "a cap that hits nothing slides 24 mm for each point of power" {
  expect finished([], town(180, 600), 0, 20).caps() == [town(660, 600)]
  expect finished([], country(1820, 600), 0, 10).caps() == [country(1580, 600)]
}

test "an angle is to the right of whoever flicks" {
  // 240 mm at 30 degrees is 208 along and 120 across.
  expect finished([], town(180, 600), 300, 10).caps() == [town(388, 720)]
  expect finished([], country(1820, 600), 300, 10).caps() == [country(1612, 480)]
}

test "a cap bounces back off the turkey" {
  // It has 298 mm left in it at the rim, and keeps 64% of that.
  slide = finished([], town(180, 600), 0, 40)
  expect slide.impacts.map(impact => impact.mishap) == [:hit_plate(:turkey)]
  expect (slide.caps()[0].at.x - (842 - 191)).abs() <= 4
}

test "a cap that's hit squarely takes the other's speed" {
  caps = finished([country(400, 600)], town(180, 600), 0, 20).caps()
  expect caps.map(cap => cap.family) == [:country, :town]
  expect (caps[0].at.x - (400 + 289)).abs() <= 4 and (caps[1].at.x - 341).abs() <= 1
}

test "a cap that goes over the edge is gone, whether it was flicked or hit" {
  own_goal = finished([], town(180, 600), 850, 26)
  expect own_goal.caps() == []
  expect own_goal.impacts.map(impact => impact.mishap) == [:fell(:town)]
  expect finished([], town(180, 600), 850, 25).caps() == [town(232, 1198)]

  takeout = finished([country(1940, 600)], town(1700, 600), 0, 20)
  expect takeout.caps().map(cap => cap.family) == [:town]
  expect takeout.impacts.map(impact => impact.mishap) == [:hit_cap, :fell(:country)]
}

test "every slide stops, with each cap on the table or on the floor, and none in a dish" (
  seed: u8,
  flicks: [Flick; 12],
) {
  dinner = Dinner.lay(seed)
  var caps = List<Cap>()
  for turn, flick in flicks {
    family = Family.all[turn % 2]
    var slide = Slide(dinner, caps, Cap { family, at: family.tee() }, flick)
    for _ in 0..480 { slide.step() }
    expect slide.is_over()
    expect slide.caps().size + slide.impacts.count(impact => impact.mishap is :fell(_))
      == caps.size + 1
    caps = slide.caps()
    for cap in caps {
      for plate in dinner.plates {
        expect cap.at.squared_distance(plate.at) >= (plate.dish.radius + 29).pow(2)
      }
    }
  }
}

test "a cap can fall off any of the four edges" {
  (cap, angle) = each(
    (town(1900, 100), 0),
    (country(100, 100), 0),
    (town(100, 100), -850),
    (town(100, 1100), 850),
  )
  expect finished([], cap, angle, 5).caps() == []
}
