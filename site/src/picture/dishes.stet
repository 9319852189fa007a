// The plates, and the little flags that say who has each one.
import browser
import ../rules/dinner { Dish, Plate }
import ../rules/survey { Verdict }
import ../rules/treaty { Clause }
import ./food { Food }

// The classes that color something by a verdict.
pub table verdict_class(verdict: Verdict) -> Literal {
  :won(:town)         => "won town"
  :won(:country)      => "won country"
  :stranded(:town)    => "stranded town"
  :stranded(:country) => "stranded country"
  :neutral            => "neutral"
}

// A dish on its plate, drawn round the origin.
view Serving(dish: Dish) {
  <circle class="china" r={dish.radius - 3}/>
  <circle class="well" r={dish.radius - 15}/>
  <Food dish={dish}/>
}

pub view Thumbnail(dish: Dish) {
  <svg
    viewBox="{-dish.radius} {-dish.radius} {2 * dish.radius} {2 * dish.radius}"
    aria-hidden="true"
  >
    <Serving dish={dish}/>
  </svg>
}

pub view PlacedDish(plate: Plate, clause: Clause, on.point: Dish?) {
  <g
    on.pointerenter={on.point(plate.dish)}
    on.pointerleave={on.point(none)}
    class="dish {verdict_class(clause.verdict)}"
    id="dish-{plate.dish.name}"
    transform="translate({plate.at.x} {plate.at.y})"
  >
    <circle class="shadow" cx="7" cy="11" r={plate.dish.radius + 2}/>
    <Serving dish={plate.dish}/>
    <circle class="gone-cold" r={plate.dish.radius}/>
    <circle class="rim" r={plate.dish.radius - 4}/>
    <Flag key={verdict_class(clause.verdict)} clause={clause}/>
  </g>
}

// The placed dish that a press has landed on, which includes its flag.
pub fn dish_at(press: PointerEvent) -> Dish? {
  placed = try browser.event_of(press.handle)?.target?.as<Element>()?.closest(".dish")
  Dish.from_name(try placed.id.strip_prefix("dish-"))
}

// It's planted at the plate's center, which is the spot that decides the dish.
view Flag(clause: Clause) {
  <g class="flag">
    <path class="pennant" d="M0-78H66L54-53 66-28H0Z"/>
    <path class="pick" d="M0 0V-82"/>
    <circle class="foot" r="7"/>
    <text x="28" y="-38">"{clause.points()}"</text>
    if clause.verdict is :stranded(_) { <g transform="translate(70 -53)"><Strike/></g> }
    if clause.is_leftover() { <g transform="translate(-26 -53)"><LeftoverMark/></g> }
  </g>
}

// It stands beside a number that doesn't count, since a line through so small a digit would hide
// it.
pub view Strike() {
  <g class="strike"><circle r="23"/><path d="M-9-9 9 9M9-9-9 9"/></g>
}

// An arrow that comes round again.
pub view LeftoverMark() {
  <g class="leftover-mark"><circle r="23"/><path d="M11 5A12 12 0 1 1 8-9L12-4M12-13V-4H3"/></g>
}

// A dish on a small map, where there's no room for a flag.
pub view Pin(plate: Plate, verdict: Verdict) {
  <g class="pin {verdict_class(verdict)}" transform="translate({plate.at.x} {plate.at.y})">
    <circle class="pin-ring" r={plate.dish.radius + 16}/>
    <Serving dish={plate.dish}/>
    <circle class="gone-cold" r={plate.dish.radius + 16}/>
  </g>
}
