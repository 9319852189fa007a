// The whole table, from above. The picture's units are the table's millimeters.
import ../rules/survey { Survey }
import ./bottle_cap { BottleCap }
import ./tablecloth { Fabrics, Tabletop, Territories }

pub view Scene(survey: Survey) {
  <svg class="scene" viewBox="-190 -50 2380 1310" role="img" aria-label="The dining table">
    <Fabrics/>
    <Tabletop/>
    <Territories survey={survey}/>
    <g class="caps">
      for i, cap in survey.caps key i { <BottleCap cap={cap}/> }
    </g>
  </svg>
}
