// What's on each plate, seen from above and drawn round the origin.
import math { tau }
import vectors { vec2 }
import ../rules/cloth { Vector }
import ../rules/dinner { Dish }

pub view Food(dish: Dish) {
  match dish {
    :turkey => <Turkey/>
    :pie => <Pie/>
    :cake => <Cake/>
    :potatoes => <Potatoes/>
    :corn => <Corn/>
    :rolls => <Rolls/>
    :eggs => <Eggs/>
    :gravy => <Gravy/>
    :cranberry => <Cranberry/>
    :peas => <Peas/>
    :sprouts => <Sprouts/>
  }
}

// Small things heaped in a bowl, which fill it evenly, as seeds do a sunflower.
fn heap(count: Size, radius: F64) -> List<Vector> {
  List.filled_by(count, i => {
    angle = F64(i) * tau * 0.382
    vec2(angle.cos(), angle.sin()) * (radius * ((F64(i) + 0.5) / F64(count)).sqrt())
  })
}

view Turkey() {
  for i in 0..14 {
    <g transform="rotate({i * 360 / 14})">
      <ellipse cy="-90" rx="21" ry="12" fill={if i % 2 == 0 { "#5d9340" } else { "#417430" }}/>
      if i % 2 == 0 { <circle cx="14" cy="-94" r="6" fill="#b81f35"/> }
    </g>
  }
  <g stroke="#6b3410" stroke-width="3" transform="rotate(-20)">
    for side in [-1, 1] {
      <path
        transform="scale({side} 1)"
        d="M44-52C72-62 84-30 72-4 62-8 52-14 44-22Z"
        fill="#a95a1c"
      />
    }
    <path d="M0-78C44-78 62-40 58 0 54 40 28 66 0 66S-54 40-58 0-44-78 0-78Z" fill="#c9782a"/>
    <path
      d="M-6-62C-34-58-44-24-36 6-20 6-8-20-6-62ZM6-62C34-58 44-24 36 6 20 6 8-20 6-62Z"
      fill="#e39d45"
      stroke="none"
    />
    for side in [-1, 1] {
      <g transform="scale({side} 1) translate(47 26) rotate(26)">
        <path d="M-5 34V56C-16 60-10 74 0 68 10 74 16 60 5 56V34Z" fill="#fff6e0" stroke-width="2"/>
        <path d="M0-36C30-36 28 8 8 42H-8C-28 8-30-36 0-36Z" fill="#b5641f"/>
        <ellipse cx="2" cy="-12" rx="8" ry="14" fill="#dc923c" stroke="none"/>
      </g>
    }
  </g>
}

view Pie() {
  <circle r="70" fill="#9c1530"/>
  for i, at in heap(34, 58.0) key i { <circle cx={at.x} cy={at.y} r="7" fill="#c92a45"/> }
  for turn in [30, 120] {
    <g transform="rotate({turn})" stroke-linecap="round">
      <path d="M-48-48H48M-66-16H66M-66 16H66M-48 48H48" stroke="#a86a26" stroke-width="16"/>
      <path d="M-48-48H48M-66-16H66M-66 16H66M-48 48H48" stroke="#efc073" stroke-width="12"/>
    </g>
  }
  for i in 0..24 {
    <ellipse
      transform="rotate({i * 15})"
      cy="-70"
      rx="10"
      ry="9"
      fill="#e3a953"
      stroke="#a86a26"
      stroke-width="2"
    />
  }
}

view Cake() {
  // Somebody has already had a slice.
  <path d="M0 0 26 71A76 76 0 1 1 66 38Z" fill="#4a2513" stroke="#2f160a" stroke-width="3"/>
  <path
    d="M26 15A30 30 0 1 0 10 28"
    fill="none"
    stroke="#7a4526"
    stroke-width="6"
    stroke-linecap="round"
  />
  <path d="M6 7 30 68M7 5 63 41" stroke="#d9a66b" stroke-width="4"/>
  <path d="M40 52h.1M50 56h.1M38 42h.1" stroke="#4a2513" stroke-width="6" stroke-linecap="round"/>
  for i in 0..8 {
    <g transform="rotate({i * 40 + 90}) translate(56 0)">
      <circle r="13" fill="#fff3dc" stroke="#d9c19a" stroke-width="2"/>
      <circle r="6" fill="#cf2440"/>
    </g>
  }
}

view Potatoes() {
  for i in 0..8 {
    <circle
      transform="rotate({i * 45})"
      cx="37"
      r="23"
      fill="#f7e7b0"
      stroke="#d6b96c"
      stroke-width="2.5"
    />
  }
  <circle r="40" fill="#fcf0c6"/>
  <path
    d="M-34 8A34 34 0 0 1 16-30M34-4A34 34 0 0 1-8 34"
    fill="none"
    stroke="#e2c884"
    stroke-width="3"
    stroke-linecap="round"
  />
  <ellipse cx="-4" cy="4" rx="24" ry="20" fill="#fbd95f"/>
  <rect x="-17" y="-7" width="24" height="22" rx="4" transform="rotate(16)" fill="#f5c024"/>
  <path
    d="M-40-14l7 3M22 34l6-5M-18 40l7 1M36-22l3 7M-10-42l7-2"
    stroke="#4c8a32"
    stroke-width="4"
    stroke-linecap="round"
  />
}

view Corn() {
  for (y, half) in [(-33, 42), (0, 56), (33, 42)] key y {
    <g transform="rotate(-28) translate(0 {y})">
      <rect
        x={-half}
        y="-15"
        width={2 * half}
        height="30"
        rx="13"
        fill="#d9950f"
        stroke="#a86d08"
        stroke-width="2"
      />
      for row in [-8, 0, 8] {
        <path
          d="M{8 - half} {row}H{half - 6}"
          stroke="#ffd93b"
          stroke-width="7"
          stroke-linecap="round"
          stroke-dasharray="1 8"
        />
      }
    </g>
  }
}

view Rolls() {
  <rect x="-47" y="-47" width="94" height="94" rx="6" transform="rotate(20)" fill="#8fae6e"/>
  for i in 0..5 {
    <g transform="rotate({i * 72 + 10}) translate(36 0)">
      <circle r="24" fill="#cf8a38" stroke="#8c5218" stroke-width="2.5"/>
      <circle r="16" fill="#e3a95a"/>
      <path d="M-7-11-7 11M6-11 6 11" stroke="#fbe6b8" stroke-width="4" stroke-linecap="round"/>
    </g>
  }
}

view Eggs() {
  <circle r="60" fill="#6da34d"/>
  for i in 0..6 {
    <g transform="rotate({i * 60}) translate(39 0)">
      <ellipse rx="23" ry="17" fill="#fffef8" stroke="#b9b49c" stroke-width="2"/>
      <circle cx="3" r="11" fill="#f8c22e"/>
      <path d="M0-3h.1M7 0h.1M2 5h.1" stroke="#c4401c" stroke-width="3.5" stroke-linecap="round"/>
    </g>
  }
}

view Gravy() {
  <g transform="rotate(-30)" stroke="#8d8676" stroke-width="2.5">
    <rect x="-56" y="-6" width="26" height="12" rx="6" fill="#fff"/>
    <path
      d="M-38 0C-38-36 10-40 32-14 40-8 48-6 54 0 48 6 40 8 32 14 10 40-38 36-38 0Z"
      fill="#fff"
    />
    <path d="M-30 0C-30-27 8-30 26-9L44 0 26 9C8 30-30 27-30 0Z" fill="#83491c" stroke="none"/>
    <path
      d="M-20 2C-20-12-8-16 2-14"
      fill="none"
      stroke="#bd8248"
      stroke-width="4"
      stroke-linecap="round"
    />
  </g>
}

view Cranberry() {
  <circle r="45" fill="#720f28"/>
  for i, at in heap(20, 37.0) key i {
    <circle cx={at.x} cy={at.y} r="8" fill="#b81f44"/>
    <circle cx={at.x - 2.0} cy={at.y - 3.0} r="2" fill="#f5a3b4"/>
  }
  <path
    d="M-26 14q8 14 20 6t18 6"
    fill="none"
    stroke="#f59a23"
    stroke-width="5"
    stroke-linecap="round"
  />
}

view Peas() {
  <circle r="45" fill="#3b7424"/>
  for i, at in heap(38, 39.0) key i {
    <circle cx={at.x} cy={at.y} r="6" fill={if i % 3 == 0 { "#a0d858" } else { "#78bd3c" }}/>
  }
}

view Sprouts() {
  <circle r="45" fill="#e9e2c4"/>
  for i, at in heap(7, 33.0) key i {
    <g transform="translate({at.x} {at.y}) rotate({i * 70})">
      <circle r="15" fill="#5c8f35" stroke="#33571c" stroke-width="2"/>
      <path d="M-10 9C-12-4-2-12 9-10 0-4-3 4-2 13Z" fill="#9cc660"/>
    </g>
  }
}
