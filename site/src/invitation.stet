// Choosing who sits opposite for a new game, and for how long.
import widgets/dialog
import ./play
import ./rules/computer { Relative }
import ./rules/series { Length }

table reputation(guest: Relative?) -> Str {
  some(:pip)     => "Easy. Aged six, and mostly here for the noise."
  some(:norbert) => "Fair. Played a bit in college, as he’ll tell you."
  some(:agatha)  => "Hard. Has not conceded a dish since 1974."
  none           => "Two players, taking turns on this screen."
}

table stay(length: Length) -> Str {
  :one_dinner => "And home."
  :weekend    => "Two dinners."
  :holidays   => "Four dinners."
}

const guests: List<Relative?> = [Relative.pip, Relative.norbert, Relative.agatha, none]

pub view Invitation(on.close) {
  var chosen = play.opponent
  var chosen_length = play.series.length

  fn lay_the_table() {
    play.new_dinner(@chosen, @chosen_length)
    on.close()
  }

  <dialog.Dialog
    class="card-of-paper invitation light"
    aria-label="New dinner"
    on.close={on.close()}
  >
    // This isn't a form, since Enter on any choice would submit one.
    <div class="questions">
      <h2>"Who is sitting opposite?"</h2>
      <div class="guests" role="radiogroup" aria-label="Opponent">
        for i, guest in guests key i {
          <label>
            <input
              type="radio"
              name="guest"
              checked={@chosen == guest}
              autofocus={@chosen == guest}
              on.change={@chosen = guest}
            />
            <span>
              <b>{guest?.label else "A real relative"}</b><small>{reputation(guest)}</small>
            </span>
          </label>
        }
      </div>
      <h2>"And for how long?"</h2>
      <div class="lengths" role="radiogroup" aria-label="Length">
        for length in Length.all {
          <label>
            <input
              type="radio"
              name="length"
              checked={@chosen_length == length}
              on.change={@chosen_length = length}
            />
            <span><b>{length.label}</b><small>{stay(length)}</small></span>
          </label>
        }
      </div>
      <div class="decision">
        if play.series.is_match() and not play.is_match_over {
          <p class="caution">
            "This match isn’t finished. It will be cleared away, treaties and all."
          </p>
        } else if play.game.turns_taken > 0 and not play.is_over {
          <p class="caution">"The game that’s on the table will be cleared away."</p>
        }
        <footer>
          <button on.click={on.close()}>"Cancel"</button>
          <button class="primary" on.click={lay_the_table()}>"Lay the table"</button>
        </footer>
      </div>
    </div>
  </dialog.Dialog>
}
