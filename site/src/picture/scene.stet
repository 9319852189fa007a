// The whole table, from above. The picture's units are the table's millimeters.
import ../rules/cloth { Family }
import ../rules/dinner { Dinner, Dish }
import ../rules/survey { Survey }
import ../rules/treaty { Treaty }
import ./bottle_cap { BottleCap }
import ./dishes { Pin, PlacedDish }
import ./guests { Chair, Guest }
import ./route { Route }
import ./tablecloth { Fabrics, Tabletop, Territories }

// There's room round the table for the chairs.
pub const width = 2380.0
pub const height = 1310.0

pub view Scene(
  dinner: Dinner,
  survey: Survey,
  treaty: Treaty,
  pointed_at: Dish?,
  on.point: Dish?,
  children: view(),
) {
  <svg class="scene" viewBox="-190 -50 {width} {height}" role="img" aria-label="The dining table">
    <Fabrics/>
    for family in Family.all { <Chair family={family}/> }
    <Tabletop/>
    <Territories survey={survey}/>
    for family in Family.all { <Guest family={family}/> }
    if pointed_at is some(dish) {
      <Route plate={dinner.plates[Int(dish)]} survey={survey}/>
    }
    for plate in dinner.plates {
      <PlacedDish plate={plate} verdict={treaty.verdict(plate.dish)} on.point={on.point(value)}/>
    }
    <g class="caps">
      for i, cap in survey.caps key i { <BottleCap cap={cap}/> }
    </g>
    children()
  </svg>
}

// A small map of the table, with a pin for each dish. It borrows the scene's fabrics.
pub view Chart(dinner: Dinner, survey: Survey, treaty: Treaty) {
  <svg viewBox="0 0 {cloth.width} {cloth.height}" role="img" aria-label="A map of the border">
    <Territories survey={survey}/>
    for plate in dinner.plates {
      <Pin plate={plate} verdict={treaty.verdict(plate.dish)}/>
    }
    for i, cap in survey.caps key i { <BottleCap cap={cap}/> }
  </svg>
}
