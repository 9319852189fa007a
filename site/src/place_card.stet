// Asking a player for their name.
import widgets/dialog
import ./motion
import ./play
import ./players
import ./rules/cloth { Family }
import ./rules/names { longest_name }

pub view PlaceCard(family: Family) {
  // Giving a name spends no cap, and neither replaces nor saves the match.
  claim never uses play.shoot
  claim never uses play.show
  claim never uses play.save

  // Nor does it start or stop a slide on the screen.
  claim never uses motion.act_out
  claim never uses motion.clear

  var typed = players.given.for_family(family) else ""
  var refusal: Text? = none

  fn keep() {
    players.give(family, @typed) catch too_long {
      @refusal =
        "A name can have at most {longest_name} characters, and that has {too_long.characters}."
      return
    }

    players.stop_asking()
  }

  <dialog.Dialog
    class="card-of-paper place-card light"
    aria-label="Who is playing for {family.label}?"
    on.close={players.stop_asking()}
  >
    <form on.submit={keep()}>
      <h2>"Who is playing for {family.label}?"</h2>
      <label>
        "Name"
        <input
          autofocus
          autocomplete="off"
          autocapitalize="words"
          spellcheck="false"
          aria-describedby="name-hint"
          aria-invalid={@refusal is not none}
          value={edit @typed}
          on.input={@refusal = none}
        />
      </label>
      <p id="name-hint">"Up to {longest_name} characters. Leave it empty to go without."</p>
      if @refusal is some(reason) { <p class="refusal" role="alert">{reason}</p> }
      <footer>
        <button type="button" on.click={players.stop_asking()}>"Cancel"</button>
        <button class="primary">"Keep the name"</button>
      </footer>
    </form>
  </dialog.Dialog>
}
