// A flick as it's lined up, and the marks that it leaves.
import ../rules/cloth { Vector, cap_radius }
import ../rules/game { Game }
import ../rules/slide { Flick, Impact, reach_per_power }
import ./bottle_cap { BottleCap, CapFace }
import ./patches { pair }

// The guide runs half as far as the cap would go if it hit nothing, so its length shows the power.
fn guide_for(game: Game, flick: Flick) -> List<Vector> {
  var slide = game.launch(flick) else return []
  slide.trace(reach_per_power * F64(flick.power) / 2.0)
}

// The next cap, and where it's aimed.
pub view Tee(game: Game, aim: Flick?) {
  cap = game.next_cap() else return

  <g class="tee {cap.family.name}">
    if aim is some(flick) {
      <Guide path={guide_for(game, flick)}/>
      <Wedge at={cap.at.position()} heading={flick.heading(cap.family)} power={flick.power}/>
    }
    <circle class="halo" cx={cap.at.x} cy={cap.at.y} r="50"/>
    if aim is none {
      <circle class="beckon" cx={cap.at.x} cy={cap.at.y} r="54"/>
    }
    <BottleCap cap={cap}/>
  </g>
}

view Guide(path: [Vector]) {
  live points = path.map(pair).join(" ")

  <polyline class="guide-edging" points={@points}/>
  <polyline class="guide" points={@points}/>
  if path.last() is some(end) { <circle class="guide-end" cx={end.x} cy={end.y} r="14"/> }
}

// It sits behind the cap, and grows with the power.
view Wedge(at: Vector, heading: Vector, power: Int) {
  live back = F64(cap_radius) + 22.0 + F64(power) * 1.6
  live spread = 12.0 + F64(power) * 0.28

  <path
    class="wedge"
    transform="translate({pair(at)}) rotate({heading.y.atan2(heading.x).to_degrees()})"
    d="M{-cap_radius} 0 {-@back} {-@spread}Q{-@back - 14.0} 0 {-@back} {@spread}Z"
  />
}

pub view Impacts(impacts: [Impact]) {
  for i, impact in impacts key i {
    <g transform="translate({pair(impact.position)})">
      if impact.fallen() is some(family) {
        <g class="falling"><CapFace family={family}/></g>
      } else {
        <circle class="clink" r={20.0 + impact.speed / 40.0}/>
      }
    </g>
  }
}
