// The whole table, from above. The picture's units are the table's millimeters.
import vectors { vec2 }
import ../rules/cloth { Family, Vector, height, width }
import ../rules/dinner { Dinner, Dish }
import ../rules/survey { Survey }
import ../rules/treaty { Treaty }
import ./bottle_cap { BottleCap }
import ./dishes { Pin, PlacedDish }
import ./guests { Chair, Guest }
import ./route { Route }
import ./tablecloth { Fabrics, Tabletop, Territories }

// There's room round the table for the chairs.
const length = 2380.0
const breadth = 1310.0

// On a tall screen the table stands upright, with Town at the bottom.
fn view_box(is_upright: Bool) -> Text {
  if is_upright { "-50 -2190 {breadth} {length}" } else { "-190 -50 {length} {breadth}" }
}

// Turns a movement on the screen into one on the table, given the size of the picture's box.
pub fn to_table(pixels: Vector, box: Vector, is_upright: Bool) -> Vector {
  if is_upright {
    return to_table(vec2(-pixels.y, pixels.x), vec2(box.y, box.x), false)
  }

  pixels * max(length / box.x, breadth / box.y)
}

pub view Scene(
  dinner: Dinner,
  survey: Survey,
  treaty: Treaty,
  is_upright: Bool,
  pointed_at: Dish?,
  on.point: Dish?,
  children: view(),
) {
  <svg
    class="scene"
    class.upright={is_upright}
    viewBox={view_box(is_upright)}
    role="img"
    aria-label="The dining table"
  >
    <Fabrics/>
    <g transform={if is_upright { "rotate(-90)" } else { "rotate(0)" }}>
      for family in Family.all { <Chair family={family}/> }
      <Tabletop/>
      <Territories survey={survey}/>
      for family in Family.all { <Guest family={family}/> }
      if pointed_at is some(dish) {
        <Route plate={dinner.plates[Int(dish)]} survey={survey}/>
      }
      for plate in dinner.plates {
        <PlacedDish plate={plate} clause={treaty.clause(plate.dish)} on.point={on.point(value)}/>
      }
      <g class="caps">
        for i, cap in survey.caps key i { <BottleCap cap={cap}/> }
      </g>
      children()
    </g>
  </svg>
}

// A small map of the table, with a pin for each dish. It borrows the scene's fabrics.
pub view Chart(dinner: Dinner, survey: Survey, treaty: Treaty) {
  <svg viewBox="0 0 {width} {height}" role="img" aria-label="A map of the border">
    <Territories survey={survey}/>
    for plate in dinner.plates {
      <Pin plate={plate} verdict={treaty.verdict(plate.dish)}/>
    }
    for i, cap in survey.caps key i { <BottleCap cap={cap}/> }
  </svg>
}
