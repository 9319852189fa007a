// The match that's being played, and the game that's on the table.
import storage
import ./motion
import ./news { News, news_of }
import ./players
import ./rules/cloth { Family }
import ./rules/computer { Relative }
import ./rules/dinner { Dinner }
import ./rules/series { Length, Series }
import ./rules/slide { Flick }
import ./rules/survey { Survey }
import ./rules/treaty { Treaty }
import ./save_format { Saved }
import ./sound
import ./tabs { Follower }

// The one match that every tab follows.
const save_key = "dinner"

live saved = storage.slot(save_key, Saved { opponent: :norbert })
var follower = Follower(save_key, @saved.value)

pub var series = @saved.value.series() else Series(:one_dinner, fresh_table())
pub live game = @series.game
pub live leftovers = @series.leftovers()

// Who the computer plays for Country, or none if two people are playing.
pub var opponent = @saved.value.opponent

pub var news: News? = none

live caps = if motion.slide is some(slide) { slide.caps() } else { @game.caps }
pub live survey = Survey(@caps)
pub live treaty = Treaty(@game.dinner, @survey, @leftovers)

// Nobody has the turn while caps are sliding.
pub live turn = if motion.slide is none { @game.turn() } else { none }

pub live is_computers_turn = @turn == Family.country and @opponent is not none
pub live is_persons_turn = @turn is not none and not @is_computers_turn
pub live is_over = motion.slide is none and @game.turn() is none
pub live is_match_over = @is_over and @series.is_at_last_dinner()

// A dinner isn't counted while its last cap is sliding.
pub live standings = if @is_over { @series.standings() } else { @series.earlier_standings() }

pub action shoot(flick: Flick) {
  skip if running

  // If the game has moved on, this flick was aimed at a table that's gone.
  if catch_up() { return }
  moving = @game.launch(flick) else return
  before = @series.treaty()
  players.catch_up()
  @series.play(flick, players.given.seated_with(@opponent))
  save()
  @news = none
  sound.flick()
  await motion.act_out(moving)
  @news = news_of(before, @series.treaty(), motion.impacts.filter_map(impact => impact.fallen()))
  if @news?.is_cut == true { sound.gasp() }
}

// Goes on from a finished dinner to the next, or after the last to a rematch.
pub fn move_on() {
  if catch_up() or not @is_over { return }
  fresh = fresh_table()
  show(if @is_match_over { @series.rematch(fresh) } else { @series.next_dinner(fresh) }, @opponent)
  save()
}

pub fn new_dinner(guest: Relative?, length: Length) {
  show(Series(length, fresh_table()), guest)
  save()
}

fn show(take next: Series, guest: Relative?) {
  shoot.stop()
  (@series, @opponent) = (next, guest)
  motion.clear()
  @news = none
}

fn fresh_table() -> Dinner { Dinner.lay(Random.below(1_000_000)) }

fn save() {
  @follower = @follower.save(@saved, Saved(@series, @opponent))
}

// Shows the match that another tab has saved, and returns false if there's nothing new.
fn catch_up() -> Bool {
  (next, guest) =
    @follower.catch_up(latest => some((try latest.series(), latest.opponent))) else return false
  show(next, guest)
  true
}

task follow_other_tabs {
  await tabs.keep_looking(() => { _ = catch_up() })
}
