// The head of each family, in their chair, and the place that's laid for them.
import ../rules/cloth { Family }

// Each is drawn at Town's end, and Country's is then turned round the middle of the table.
fn placement(family: Family) -> Text {
  "rotate({if family == :town { 0 } else { 180 }} 1000 600) translate(0 600)"
}

pub view Chair(family: Family) {
  <g class={family.name} transform={placement(family)}>
    <rect class="chair" x="-166" y="-112" width="170" height="224" rx="30"/>
    <path class="chair-back" d="M-150-118Q-200 0-150 118"/>
  </g>
}

pub view Guest(family: Family) {
  <g class={family.name} transform={placement(family)}>
    <path class="placemat" d="M0-112H60A112 112 0 0 1 60 112H0Z"/>
    <path class="placemat-trim" d="M6-98H60A98 98 0 0 1 60 98H6"/>
    <circle class="seat" cx={Family.town.seat().x} r="44"/>
    for side in [-1, 1] {
      <g transform="scale(1 {side})">
        <path class="cutlery" d={if side < 0 { fork } else { knife }}/>
        <path class="sleeve" d="M-104 76Q-80 150-16 148"/>
        <circle class="skin" cx="10" cy="148" r="21"/>
      </g>
    }
    <ellipse class="shoulders" cx="-106" rx="46" ry="104"/>
    <ellipse class="skin" cx="-44" rx="13" ry="10"/>
    <circle class="skin" cx="-94" r="48"/>
    if family == :town { <Bun/> } else { <StrawHat/> }
  </g>
}

const fork = "M10 148H84M118 137H96Q84 137 84 148T96 159H118M84 148H118"
const knife = "M10 148H122Q112 160 70 157V148"

view Bun() {
  <g class="hair">
    <path d="M-62 0Q-60-30-74-45A50 50 0 1 0-74 45Q-60 30-62 0H-104"/>
    <circle cx="-126" r="25"/>
    <path d="M-126 0a6 6 0 0 1 10 4 13 13 0 0 1-24 2"/>
  </g>
}

view StrawHat() {
  <circle class="straw" cx="-108" r="62"/>
  <circle class="hatband" cx="-108" r="41"/>
  <circle class="straw" cx="-108" r="32"/>
}
