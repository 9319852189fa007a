// How to play.
import widgets/dialog
import ./picture/bottle_cap { BottleCap }
import ./picture/dishes { Pin }
import ./picture/tablecloth { Territories }
import ./rules/cloth { Cap, Family, Spot, height, width }
import ./rules/dinner { Dish, Plate }
import ./rules/game { caps_in_hand }
import ./rules/names { longest_name }
import ./rules/survey { Survey }

fn cap(family: Family, x: Int, y: Int) -> Cap { Cap { family, at: Spot { x, y } } }

const advance: List<Cap> = [cap(:town, 60, 600), cap(:country, 1940, 600), cap(:town, 1150, 330)]
const raid: List<Cap> = advance + [cap(:country, 480, 620)]
const rescue: List<Cap> = raid + [cap(:town, 470, 170)]

pub view HouseRules(on.close) {
  <dialog.Dialog
    class="card-of-paper house-rules light"
    aria-label="House rules"
    on.close={on.close()}
  >
    <h2 tabindex="-1" autofocus>"House rules"</h2>
    <div class="examples">
      <Example caps={advance} title="The nearest cap rules">
        "Every spot belongs to the nearest cap, and a dish goes by the foot of its flag. An exact tie is neutral."
      </Example>
      <Example caps={raid} title="Mind the way home">
        "A dish scores only if its territory joins up with that family’s seat. Striped cloth is cut off, and scores nothing."
      </Example>
      <Example caps={rescue} title="Guard your flanks">
        "One cap can open the way again. While a rival’s cap is the nearest to your seat, everything is cut off."
      </Example>
    </div>
    <ul>
      <li>
        "Each family flicks {caps_in_hand} caps, in turns. Only the border after the last one counts."
      </li>
      <li>
        "Drag back anywhere on the table and let go, or swipe forward, or use the sliders. The dots run half as far as the cap would go if it hit nothing. Escape calls off a drag, and so does a second finger. A tap or a pinch never flicks, and a finger on the floor only scrolls."
      </li>
      <li>
        "Caps bounce off plates and each other. One that falls off the table is gone, even the one that starts on your seat."
      </li>
      <li>
        <b>"A match"</b>
        " is a weekend of two dinners, or the holidays, of four. The families take turns to open, and each table is played twice. The higher total takes the match, whoever won more dinners. Earlier treaties are beside the totals."
      </li>
      <li>
        <b>"A leftover"</b>
        " is a dish that ended the match’s previous dinner stranded or neutral. It has a gold arrow, and gains a point for each dinner in a row that leaves it. Once it’s won, it goes back to its usual worth."
      </li>
      <li>
        <b>"Your name"</b>
        " goes on your family’s plaque: press it at any time, and type up to {longest_name} characters. Give it before the last cap is flicked, and you sign the treaty with it. A signed treaty keeps the names it had."
      </li>
    </ul>
    <footer><button class="primary" on.click={on.close()}>"Back to the table"</button></footer>
  </dialog.Dialog>
}

// The pictures are worked out by the game's own rules.
view Example(caps: List<Cap>, title: Str, children: view()) {
  live survey = Survey(caps)
  live turkey = Plate { dish: Dish.turkey, at: Spot { x: 1130, y: 680 } }

  <figure>
    <svg viewBox="0 0 {width} {height}" aria-hidden="true">
      <Territories survey={@survey}/>
      <Pin plate={@turkey} verdict={@survey.verdict(@turkey.at)}/>
      for i, placed in caps key i { <BottleCap cap={placed}/> }
    </svg>
    <figcaption><h3>{title}</h3>children()</figcaption>
  </figure>
}
