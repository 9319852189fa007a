import math { tau }
import vectors { vec2 }
import ../rules/cloth { Cap, Family, Spot, cap_radius }
import ./patches { pair }

// A real crown cap has 21 teeth, but fewer read better at this size.
const teeth = 14

const crimped_edge: Text = List
  .filled_by(2 * teeth, i => {
    angle = tau * F64(i) / F64(2 * teeth)
    pair(vec2(angle.cos(), angle.sin()) * F64(cap_radius + if i % 2 == 0 { 3 } else { -3 }))
  })
  .join(" ")

// The emblems tell the families apart without their colors. Town has a star, and Country a leaf.
table emblem(family: Family) -> Str {
  :town    => "M0-16 4.2-5.8 15.2-4.9 6.8 2.2 9.4 12.9 0 7.1-9.4 12.9-6.8 2.2-15.2-4.9-4.2-5.8Z"
  :country => "M0-17C14-8 14 8 2 12V18H-2V12C-14 8-14-8 0-17Z"
}

// A cap's top, drawn round the origin.
pub view CapFace(family: Family) {
  <g class={family.name}>
    <polygon class="teeth" points={crimped_edge}/>
    <circle class="top" r="23"/>
    <path class="emblem" d={emblem(family)}/>
  </g>
}

// A cap's angle comes from where it is, so it spins as it slides. That's counted from Town's seat,
// where the star stands unturned.
fn spin(at: Spot) -> Int {
  seat = Family.town.seat()
  at.x - seat.x + at.y - seat.y
}

pub view BottleCap(cap: Cap) {
  <g class="cap {cap.family.name}" transform="translate({cap.at.x} {cap.at.y})">
    <circle class="shadow" cx="4" cy="7" r={cap_radius + 2}/>
    <g transform="rotate({spin(cap.at)})"><CapFace family={cap.family}/></g>
  </g>
}
