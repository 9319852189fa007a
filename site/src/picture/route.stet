// Why a dish has its verdict: a thread from the seat if it's won, and the caps that are nearest.
import vectors { vec2 }
import ../rules/cloth { height, width }
import ../rules/crossing { Point }
import ../rules/dinner { Plate }
import ../rules/survey { Survey }
import ./patches { pair }

fn point_text(point: Point) -> Text { pair(vec2(F64(point.x), F64(point.y)) / F64(point.scale)) }

pub view Route(plate: Plate, survey: Survey) {
  live nearest = survey.caps.map(cap => cap.at.squared_distance(plate.at)).min()

  // An inner picture clips the circle to the cloth.
  <svg class="explanation" width={width} height={height}>
    // This just reaches the nearest cap, or each of them in a tie.
    if @nearest is some(squared) {
      <circle class="reach" cx={plate.at.x} cy={plate.at.y} r={F64(squared).sqrt().round_to(1)}/>
    }
    if survey.route_to(plate.at) is some(route) {
      points = route.map(point_text).join(" ")
      <polyline class="route-edging" points={points}/>
      <polyline class="route" points={points}/>
    }
  </svg>
}
