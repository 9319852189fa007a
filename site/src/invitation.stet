// Choosing who sits opposite for a new game.
import widgets/dialog
import ./play
import ./rules/computer { Relative }

table reputation(guest: Relative?) -> Str {
  some(:pip)     => "Easy. Aged six, and mostly here for the noise."
  some(:norbert) => "Fair. Played a bit in college, as he’ll tell you."
  some(:agatha)  => "Hard. Has not conceded a dish since 1974."
  none           => "Two players, taking turns on this screen."
}

const guests: List<Relative?> = [Relative.pip, Relative.norbert, Relative.agatha, none]

pub view Invitation(on.close) {
  var chosen = play.opponent

  <dialog.Dialog class="card-of-paper light" aria-label="New dinner" on.close={on.close()}>
    <form
      on.submit={
        play.new_dinner(@chosen)
        on.close()
      }
    >
      <h2>"Who is sitting opposite?"</h2>
      <div class="guests" role="radiogroup" aria-label="Opponent">
        for i, guest in guests key i {
          <label>
            <input
              type="radio"
              name="guest"
              checked={@chosen == guest}
              on.change={@chosen = guest}
            />
            <span>
              <b>{guest?.label else "A real relative"}</b><small>{reputation(guest)}</small>
            </span>
          </label>
        }
      </div>
      if play.game.turns_taken > 0 and not play.is_over {
        <p class="caution">"The game that’s on the table will be cleared away."</p>
      }
      <footer>
        <button type="button" on.click={on.close()}>"Cancel"</button>
        <button class="primary">"Lay the table"</button>
      </footer>
    </form>
  </dialog.Dialog>
}
