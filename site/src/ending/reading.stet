// When a treaty is out to be read. That's either the current dinner's, or an earlier one that's
// being reread. parchment.stet draws it.
import ../play
import ../players
import ../rules/series { Series }
import ../screen

var is_brought_out = false

pub live is_current_out = @is_brought_out and play.is_over

// The match as it stood at the latest current treaty that this tab has shown.
var last_shown: Series? = none

pub live has_shown_current = @last_shown == play.series

// The match as it stood when the treaty that's being reread was signed.
pub var rereading: Series? = none

pub fn read_current() {
  (@is_brought_out, @last_shown) = (true, play.series)
  unroll()
}

pub fn reread(past: Series) {
  @rereading = past
  unroll()
}

// This runs for as long as the animation in parchment.css.
action unroll() {
  restart if running

  await sleep(600ms)
}

// A press outside a treaty that's still unrolling was meant for whatever was there before.
pub fn press_outside() {
  if not unroll.running { put_away() }
}

pub fn put_away() {
  (@is_brought_out, @rereading) = (false, none)
  if screen.is_upright and play.is_over { screen.scroll_from_top_to("afters") }
}

// The pause lets everyone see where the last cap ended up. It waits for anyone who is rereading, or
// typing a name.
task bring_out {
  restart on play.is_over, play.series, @rereading, players.asked

  @is_brought_out = false
  if play.is_over and @rereading is none and players.asked is none {
    await sleep(1500ms)
    if not @has_shown_current { read_current() }
  }
}

task forget_other_matches {
  restart on play.series

  if @rereading is some(past) and not play.series.history().has(past) { @rereading = none }
}
