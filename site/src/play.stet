// The game that's on the table.
import json { Json }
import storage
import ./news { News, news_of }
import ./rules/cloth { Family }
import ./rules/computer { Relative }
import ./rules/dinner { Dinner }
import ./rules/game { Game }
import ./rules/leftovers { Leftovers }
import ./rules/slide { Flick, Impact, Slide, step_seconds }
import ./rules/survey { Survey }
import ./rules/treaty { Treaty }
import ./sound

// The one game that every tab follows.
data Saved is Json { game: Game? = none, opponent: Relative? = none }

const save_key = "dinner"

live saved = storage.slot(save_key, Saved { opponent: :norbert })

// What this tab last read or saved. If the browser can't save, `game` goes on ahead of it.
var last_known = @saved.value

pub var game = @saved.value.game else fresh_game()

// Who the computer plays for Country, or none if two people are playing.
pub var opponent = @saved.value.opponent

// A flick is settled in `game` at once, and this then acts it out.
var slide: Slide? = none

// What the latest flick has hit so far.
pub var impacts: List<Impact> = []

pub var news: News? = none

live caps = if @slide is some(slide) { slide.caps() } else { @game.caps }
pub live survey = Survey(@caps)
pub live leftovers = Leftovers()
pub live treaty = Treaty(@game.dinner, @survey, @leftovers)

// Nobody has the turn while caps are sliding.
pub live turn = if @slide is none { @game.turn() } else { none }

pub live is_computers_turn = @turn == Family.country and @opponent is not none
pub live is_persons_turn = @turn is not none and not @is_computers_turn
pub live is_over = @slide is none and @game.turn() is none

pub action shoot(flick: Flick) {
  skip if running

  // If the game has moved on, this flick was aimed at a table that's gone.
  if catch_up() { return }
  moving = @game.launch(flick) else return
  before = @game.treaty(@leftovers)
  @game.play(flick)
  save()
  @news = none
  sound.flick()
  await act_out(moving)
  @news = news_of(before, @game.treaty(@leftovers), @impacts.filter_map(impact => impact.fallen()))
  if @news?.is_cut == true { sound.gasp() }
}

// A flick is shown for longer than a double click lasts, so that the second click can't take the
// next player's turn.
const shortest_showing_seconds = 0.6

fn act_out(take moving: Slide) {
  @impacts = []
  var last_frame: F64? = none, seconds_owed = 0.0, seconds_shown = 0.0
  while not moving.is_over() or seconds_shown < shortest_showing_seconds {
    @slide = copy moving
    now = await Window.next_frame()

    // A hidden tab gets no frames, so a long gap counts as a short one.
    seconds_owed += min(now - (last_frame else now), 100.0) / 1000.0
    last_frame = now
    while seconds_owed >= step_seconds {
      moving.step()
      seconds_owed -= step_seconds
      seconds_shown += step_seconds
    }

    for impact in moving.impacts[@impacts.size..] { sound.impact(impact) }
    @impacts = copy moving.impacts
  }

  @slide = none
}

pub fn rematch() {
  if catch_up() { return }
  show(@game.rematch(fresh_table()), @opponent)
  save()
}

pub fn new_dinner(guest: Relative?) {
  show(fresh_game(), guest)
  save()
}

fn show(take next: Game, guest: Relative?) {
  shoot.stop()
  (@game, @opponent) = (next, guest)
  (@slide, @impacts, @news) = (none, [], none)
}

fn fresh_table() -> Dinner { Dinner.lay(Random.below(1_000_000)) }
fn fresh_game() -> Game { Game(fresh_table(), :town) }

fn save() {
  @saved.set(Saved { game: @game, opponent: @opponent })
  if not @saved.has_failed { @last_known = @saved.value }
}

// Shows the game that another tab has saved, and returns false if there's nothing new. It reads the
// storage itself, since a slot can miss a save, and takes no more once one of its own has failed.
fn catch_up() -> Bool {
  text = Storage.get(:local, save_key) else return false
  latest = json.try_decode<Saved>(text) else return false
  if latest == @last_known { return false }
  show(latest.game else return false, latest.opponent)
  @last_known = latest
  true
}

// A browser may not tell a hidden tab of a save, so it also looks whenever it's shown.
task follow_other_tabs {
  loop {
    _ = catch_up()
    await Window.wait_for(["storage", "visibilitychange"])
  }
}
