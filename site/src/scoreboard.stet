// The scores, whose turn it is, and what has just happened.
import icons { Icon }
import unicode
import ./ending/wording
import ./picture/bottle_cap { CapFace }
import ./play
import ./players
import ./rules/cloth { Family }
import ./rules/game { caps_in_hand }

pub view Scoreboard() {
  <section class="scoreboard" aria-label="Scores">
    <Plaque family={:town}/>
    <div class="bulletin" role="status">
      <Prompt/>
      <p class="news">
        if play.news is some(news) {
          <span class="facts">{news.facts}</span>
          if news.remark is some(remark) { " " <i>{remark}</i> }
        } else if play.game.turns_taken == 0 {
          "Drag back anywhere on the table and let go. Each dish goes to the nearest cap, and scores while it’s joined to that family’s seat."
        }
      </p>
    </div>
    <Plaque family={:country}/>
  </section>
}

// A name is in a <bdi>, so that one that runs from right to left can't disorder the words round it.
view Prompt() {
  <p class="prompt">
    if play.opponent is none
        and play.turn is some(family)
        and players.given.for_family(family) is some(name) {
      <span class="named" style.--letters={unicode.grapheme_count(name)}>
        <bdi>{name}</bdi>
        " {cue(family)}"
      </span>
    } else {
      {prompt()}
    }
  </p>
}

fn has_last_cap(family: Family) -> Bool { play.game.caps_left(family.rival()) == 0 }

fn cue(family: Family) -> Str {
  if has_last_cap(family) { "has the last cap" } else { "to flick" }
}

fn prompt() -> Text {
  if play.is_over { return wording.outcome(play.treaty) }
  family = play.turn else return "The border is moving…"
  match (play.opponent, family) {
    (none, _) => "{family.label} {cue(family)}"
    (some(_), :town) => if has_last_cap(family) { "You have the last cap" } else { "Your flick" }
    (some(relative), :country) => "{relative.label} is taking aim…"
  }
}

view Plaque(family: Family) {
  live caps_left = play.game.caps_left(family)
  live stranded = play.treaty.worth(:stranded(family))
  live relative = if family == :country { play.opponent } else { none }

  // A press anywhere on the plaque counts. The button inside it is there for the keyboard.
  <div
    class="plaque {family.name}"
    class.has-turn={play.turn == family}
    role="presentation"
    on.click={if @relative is none { players.ask(family) }}
  >
    <p class="score">"{play.treaty.score(family)}"</p>
    <div class="details">
      <h2>{family.label}</h2>
      if @relative is some(relative) {
        <p class="player">{relative.label}</p>
      } else {
        <NameButton family={family}/>
      }
      <svg
        class="hand"
        viewBox="-36 -36 {caps_in_hand * 72} 72"
        role="img"
        aria-label="{@caps_left.with_noun("cap", "caps")} left"
      >
        for i in 0..caps_in_hand {
          <g transform="translate({i * 72} 0)">
            if i < @caps_left { <CapFace family={family}/> } else { <circle class="spent" r="12"/> }
          </g>
        }
      </svg>
    </div>
    if @stranded > 0 {
      <p class="cut-off-worth">"{@stranded.with_noun("point", "points")} stranded"</p>
    }
  </div>
}

view NameButton(family: Family) {
  <button class="rename plain" aria-haspopup="dialog">
    <span class="sr-only">"{family.label}’s player: "</span>
    if players.given.for_family(family) is some(name) {
      <bdi class="player">{name}</bdi>
    } else if play.opponent is not none {
      <span class="player">"You"</span>
    } else {
      <i>"Add your name"</i>
    }
    <span class="pencil"><Icon name={icons.pencil}/></span>
  </button>
}
