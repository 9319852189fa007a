// The menu card, which says who has each dish. Pointing at one shows its route on the table.
import page
import ./picture/dishes { LeftoverMark, Strike, Thumbnail, verdict_class }
import ./play
import ./pointing { point_at }
import ./presses
import ./rules/dinner { Dish }
import ./rules/survey { Verdict }

pub view Menu() {
  // A press gives the focus too, but only the keyboard's points, since that moves on in time.
  fn focus(dish: Dish) {
    if page.exists(".menu :focus-visible") { point_at(dish) }
  }

  <aside class="menu light" aria-label="The dishes">
    <h2>"In Dispute"</h2>
    <ul>
      for clause in play.treaty.clauses {
        <li class={verdict_class(clause.verdict)}>
          <button
            class="plain"
            class.pointed-at={pointing.shown == clause.dish}
            on.pointerenter={presses.hover_over_card(clause.dish, event)}
            on.pointerleave={presses.hover_over_card(none, event)}
            on.focus={focus(clause.dish)}
            on.blur={point_at(none)}
            on.pointerdown={presses.press_card(event)}
            on.click={presses.click_card(clause.dish, event)}
          >
            <Thumbnail dish={clause.dish}/>
            <span class="name">{clause.dish.label}</span>
            <span class="standing">{standing(clause.verdict)}</span>
            <span class="points">
              "{clause.points()}"
              if clause.is_leftover() {
                <svg class="leftover" viewBox="-25 -25 50 50" role="img" aria-label="leftover">
                  <LeftoverMark/>
                </svg>
              }
              if clause.verdict is :stranded(_) {
                <svg viewBox="-25 -25 50 50" aria-hidden="true"><Strike/></svg>
              }
            </span>
          </button>
        </li>
      }
    </ul>
    if play.treaty.clauses.any(clause => clause.is_leftover()) {
      <p class="legend">
        <svg viewBox="-25 -25 50 50" aria-hidden="true"><LeftoverMark/></svg>
        "A leftover, worth more than usual."
      </p>
    }
    <p>"Point at a dish to trace its way home."</p>
  </aside>
}

fn standing(verdict: Verdict) -> Text {
  match verdict {
    :won(family) => family.label
    :stranded(family) => "Cut off from {family.label}"
    :neutral => "Neutral"
  }
}
