// The match that's being played, and the game that's on the table.
import json { Json }
import storage
import ./news { News, news_of }
import ./players
import ./rules/cloth { Family }
import ./rules/computer { Relative }
import ./rules/dinner { Dinner }
import ./rules/game { Game }
import ./rules/names { Names }
import ./rules/series { Length, Series }
import ./rules/slide { Flick, Impact, Slide, step_seconds }
import ./rules/survey { Survey }
import ./rules/treaty { Treaty }
import ./sound
import ./tabs { Follower }

// The one match that every tab follows. A save from before there were matches is of one dinner.
data Saved is Json {
  game: Game? = none,
  opponent: Relative? = none,
  length: Length = :one_dinner,
  earlier: List<Game> = [],
  signers: List<Names> = [],
}

fn Saved.series(self) -> Series? { Series.restore(@length, @earlier, try @game, @signers) }

const save_key = "dinner"

live saved = storage.slot(save_key, Saved { opponent: :norbert })
var follower = Follower(save_key, @saved.value)

pub var series = @saved.value.series() else Series(:one_dinner, fresh_table())
pub live game = @series.game
pub live leftovers = @series.leftovers()

// Who the computer plays for Country, or none if two people are playing.
pub var opponent = @saved.value.opponent

// A flick is settled in `series` at once, and this then acts it out.
var slide: Slide? = none

// What the latest flick has hit so far.
pub var impacts: List<Impact> = []

pub var news: News? = none

live caps = if @slide is some(slide) { slide.caps() } else { @game.caps }
pub live survey = Survey(@caps)
pub live treaty = Treaty(@game.dinner, @survey, @leftovers)

// Nobody has the turn while caps are sliding.
pub live turn = if @slide is none { @game.turn() } else { none }

pub live is_computers_turn = @turn == Family.country and @opponent is not none
pub live is_persons_turn = @turn is not none and not @is_computers_turn
pub live is_over = @slide is none and @game.turn() is none
pub live is_match_over = @is_over and @series.is_at_last_dinner()

// A dinner isn't counted while its last cap is sliding.
pub live standings = if @is_over { @series.standings() } else { @series.earlier_standings() }

pub action shoot(flick: Flick) {
  skip if running

  // If the game has moved on, this flick was aimed at a table that's gone.
  if catch_up() { return }
  moving = @game.launch(flick) else return
  before = @series.treaty()
  players.catch_up()
  @series.play(flick, players.given.seated_with(@opponent))
  save()
  @news = none
  sound.flick()
  await act_out(moving)
  @news = news_of(before, @series.treaty(), @impacts.filter_map(impact => impact.fallen()))
  if @news?.is_cut == true { sound.gasp() }
}

// A flick is shown for longer than a double click lasts, so that the second click can't take the
// next player's turn.
const shortest_showing_seconds = 0.6

fn act_out(take moving: Slide) {
  @impacts = []
  var last_frame: F64? = none, seconds_owed = 0.0, seconds_shown = 0.0
  while not moving.is_over() or seconds_shown < shortest_showing_seconds {
    @slide = copy moving
    now = await Window.next_frame()

    // A hidden tab gets no frames, so a long gap counts as a short one.
    seconds_owed += min(now - (last_frame else now), 100.0) / 1000.0
    last_frame = now
    while seconds_owed >= step_seconds {
      moving.step()
      seconds_owed -= step_seconds
      seconds_shown += step_seconds
    }

    for impact in moving.impacts[@impacts.size..] { sound.impact(impact) }
    @impacts = copy moving.impacts
  }

  @slide = none
}

// Goes on from a finished dinner to the next, or after the last to a rematch.
pub fn move_on() {
  if catch_up() or not @is_over { return }
  fresh = fresh_table()
  show(if @is_match_over { @series.rematch(fresh) } else { @series.next_dinner(fresh) }, @opponent)
  save()
}

pub fn new_dinner(guest: Relative?, length: Length) {
  show(Series(length, fresh_table()), guest)
  save()
}

fn show(take next: Series, guest: Relative?) {
  shoot.stop()
  (@series, @opponent) = (next, guest)
  (@slide, @impacts, @news) = (none, [], none)
}

fn fresh_table() -> Dinner { Dinner.lay(Random.below(1_000_000)) }

fn save() {
  @follower = @follower.save(@saved, Saved {
    game: @game,
    opponent: @opponent,
    length: @series.length,
    earlier: @series.earlier,
    signers: @series.signers,
  })
}

// Shows the match that another tab has saved, and returns false if there's nothing new.
fn catch_up() -> Bool {
  (next, guest) =
    @follower.catch_up(latest => some((try latest.series(), latest.opponent))) else return false
  show(next, guest)
  true
}

task follow_other_tabs {
  await tabs.keep_looking(() => { _ = catch_up() })
}
