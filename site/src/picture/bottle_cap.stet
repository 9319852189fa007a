import math { tau }
import vectors { vec2 }
import ../rules/cloth { Cap, Family }
import ../rules/slide { cap_radius }
import ./patches { pair }

// A real crown cap has 21 teeth, but fewer read better at this size.
const teeth = 14

const crimped_edge: Text = List
  .filled_by(2 * teeth, i => {
    angle = tau * F64(i) / F64(2 * teeth)
    pair(vec2(angle.cos(), angle.sin()) * (cap_radius + if i % 2 == 0 { 3.0 } else { -3.0 }))
  })
  .join(" ")

// The emblems tell the families apart without their colors. Town has a star, and Country a leaf.
table emblem(family: Family) -> Str {
  :town    => "M0-16 4.2-5.8 15.2-4.9 6.8 2.2 9.4 12.9 0 7.1-9.4 12.9-6.8 2.2-15.2-4.9-4.2-5.8Z"
  :country => "M0-17C14-8 14 8 2 12V18H-2V12C-14 8-14-8 0-17Z"
}

// A cap's top, drawn round the origin.
pub view CapFace(family: Family) {
  <g class={family.name}>
    <polygon class="teeth" points={crimped_edge}/>
    <circle class="top" r="23"/>
    <path class="emblem" d={emblem(family)}/>
  </g>
}

// Its angle comes from where it is, so it spins as it slides.
pub view BottleCap(cap: Cap) {
  <g class="cap {cap.family.name}" transform="translate({cap.at.x} {cap.at.y})">
    <circle class="shadow" cx="4" cy="7" r={cap_radius + 2.0}/>
    <g transform="rotate({cap.at.x + cap.at.y - 660})"><CapFace family={cap.family}/></g>
  </g>
}
