// How the match stands, on a strip of its own, apart from this dinner's scores.
import icons { Icon }
import widgets/menus
import ./ending/reading
import ./ending/wording
import ./play

pub view Tally() {
  <section class="tally" aria-label="Standings">
    <div class="lines">
      <p class="position">
        <b class="which">{wording.which_dinner(play.series)}</b>
        <span class="totals">
          "Totals: "
          <b class="town">"Town {play.standings.total(:town)}"</b>
          ", "
          <b class="country">"Country {play.standings.total(:country)}"</b>
        </span>
      </p>
      <div role="status">
        if play.is_match_over {
          <p class="result">{wording.match_outcome(play.standings)}</p>
        }
      </div>
    </div>
    if not play.series.earlier.is_empty() { <EarlierTreaties/> }
  </section>
}

view EarlierTreaties() {
  <menus.Menu class="ghost small" aria-label="Earlier treaties">
    view label() {
      <Icon name={icons.scroll_text}/><span class="words">"Earlier treaties"</span>
    }
    for i, past in play.series.history() key i {
      <menus.MenuItem on.click={reading.reread(past)}>
        "Dinner {past.number()}: {wording.outcome(past.treaty())}"
      </menus.MenuItem>
    }
  </menus.Menu>
}
