// A match of one or more dinners, which the code calls a series since `match` is a keyword. It
// keeps only the games, and who signed for each. Worths, treaties and totals are worked out from
// the games, so none is counted twice.
import json { Json }
import ./cloth { Family }
import ./dinner { Dinner, Dish }
import ./game { Game }
import ./leftovers { Leftovers }
import ./names { Names }
import ./slide { Flick }
import ./standings { Standings }
import ./survey { is_just }
import ./treaty { Treaty }

pub table Length | label: Str     | dinners: Int {
  one_dinner     | "One dinner"   | 1
  weekend        | "A weekend"    | 2
  holidays       | "The holidays" | 4
}

pub Length is Json

// `game` is the dinner that's on the table. It stays there after its last cap, until the next
// begins. `signers` has the names that each finished dinner's treaty was signed with.
pub type Series {
  pub readonly length: Length,
  pub readonly earlier: List<Game>,
  pub readonly game: Game,
  pub readonly signers: List<Names>,
}
  claim @earlier.size < @length.dinners
  claim every game in @earlier { game.turn() is none }
  claim @signers.size == @earlier.size + Int(@game.turn() is none)

pub fn Series.new(length: Length, take dinner: Dinner) -> Series {
  claim result.length == length and result.earlier.is_empty() and result.game == Game(dinner, :town)

  Series { length, earlier: [], game: Game(dinner, :town), signers: [] }
}

// Puts a saved match together again. It's none if it has too many dinners, or skips the end of one.
// A treaty from before there were names was signed without any.
pub fn Series.restore(
  length: Length,
  take earlier: List<Game>,
  take game: Game,
  saved_signers: [Names],
) -> Series? {
  claim if result is some(series) {
    every i, names in series.signers { names == (saved_signers.get(i) else Names {}) }
  }

  if earlier.size >= length.dinners or earlier.any(past => past.turn() is not none) { return none }
  finished = earlier.size + Int(game.turn() is none)
  signers = List.filled_by(finished, i => saved_signers.get(i) else Names {})
  Series { length, earlier, game, signers }
}

// A single dinner isn't shown as a match.
pub fn Series.is_match(self) -> Bool { @length != :one_dinner }

// Which dinner is on the table, counting from 1.
pub fn Series.number(self) -> Int { @earlier.size + 1 }

pub fn Series.is_at_last_dinner(self) -> Bool { @number() == @length.dinners }

// Whoever is seated as the last cap is flicked signs the treaty.
pub fn Series.play(edit self, flick: Flick, seated: Names) {
  claim @length == old @length and @earlier == old @earlier
  claim if (old @game).turn() is none { identical(self, old self) }
  claim if (old @game).turn() is not none and @game.turn() is none { @signed_by() == seated }

  // Nobody's signature is lost or replaced.
  claim every i, names in old @signers { @signers.get(i) == names }

  if @game.turn() is none { return }
  @game.play(flick)
  if @game.turn() is none { @signers.push(seated) }
}

// Who signed the treaty of the dinner that's on the table. Until it's over, nobody has.
pub fn Series.signed_by(self) -> Names { @signers.get(@earlier.size) else Names {} }

// It does nothing during a dinner, or after the last. Each table is played twice, so that each
// family has the last cap on it once.
pub fn Series.next_dinner(self, fresh: Dinner) -> Series {
  claim if @game.turn() is none and @earlier.size + 1 < @length.dinners {
    result.length == @length
      and result.earlier == @earlier + [@game]
      and result.signers == @signers
      and result.game.opener != @game.opener
      and result.game == Game(result.game.dinner, result.game.opener)
      and result.game.dinner == if result.number() == 3 { fresh } else { @game.dinner }
  } else {
    result == self
  }

  if @game.turn() is not none or @is_at_last_dinner() { return self }
  dinner = if @number() % 2 == 0 { fresh } else { @game.dinner }
  Series { ..self, earlier: @earlier + [@game], game: @game.next_game(dinner) }
}

// The family that opened the first dinner.
pub fn Series.opener(self) -> Family { @earlier.first()?.opener else @game.opener }

pub fn Series.rematch(self, take fresh: Dinner) -> Series {
  claim result.length == @length and result.earlier.is_empty()
  claim result.game.opener != (@earlier + [@game])[0].opener
  claim result.game == Game(fresh, result.game.opener)

  Series { length: @length, earlier: [], game: Game(fresh, @opener().rival()), signers: [] }
}

// How many of these dinners in a row, counting back from the last, left the dish unwon.
pub spec fn times_left(dish: Dish, treaties: [Treaty]) -> Int {
  last = treaties.last() else return 0
  if last.verdict(dish) is :won(_) {
    0
  } else {
    1 + times_left(dish, treaties[..treaties.size - 1])
  }
}

// The treaty of each of these dinners, which starts with what the one before it left.
fn treaties_of(games: [Game]) -> List<Treaty> {
  claim result.size == games.size
  claim every i, game in games { result[i] == game.treaty(left_by(result[..i])) }
  claim every dish: Dish {
    if left_by(result) returns left { left.extra(dish) == times_left(dish, result) }
  }

  var treaties = List<Treaty>()
  for at, game in games {
    invariant treaties.size == at

    treaties.push(game.treaty(left_by(treaties)))
  }

  treaties
}

fn left_by(treaties: [Treaty]) -> Leftovers { treaties.last()?.leftovers() else Leftovers() }

// The leftovers that are on the table now.
pub fn Series.leftovers(self) -> Leftovers { left_by(treaties_of(@earlier)) }

// The treaty that would be signed if this dinner ended now.
pub fn Series.treaty(self) -> Treaty {
  claim every dish: Dish {
    result.clause(dish).points() == dish.points + times_left(dish, @earlier_standings().treaties)
  }

  // Leftovers have no say in the verdicts.
  claim every plate in @game.dinner.plates {
    is_just(result.verdict(plate.dish), plate.at, @game.caps)
  }

  @game.treaty(@leftovers())
}

// The standings as they were when this dinner began.
pub fn Series.earlier_standings(self) -> Standings { Standings { treaties: treaties_of(@earlier) } }

// These count the dinner that's on the table, once its last cap has been flicked.
pub fn Series.standings(self) -> Standings {
  claim result.treaties.size == @earlier.size + Int(@game.turn() is none)

  var standings = @earlier_standings()
  if @game.turn() is none { standings.treaties.push(@treaty()) }
  standings
}

// The match as it stood when each of the earlier dinners ended.
pub fn Series.history(self) -> List<Series> {
  claim result.size == @earlier.size
  claim every i, past in result {
    past.length == @length and past.earlier == @earlier[..i] and past.game == @earlier[i]
  }

  claim every i, past in result { past.signed_by() == @signers[i] }

  List.filled_by(@earlier.size, i => Series {
    length: @length,
    earlier: @earlier[..i],
    game: @earlier[i],
    signers: @signers[..i + 1],
  })
}

// Each row of the standings is that dinner's own treaty, as it's signed and as it's reread.
pub proof fn standings_are_the_signed_treaties(series: Series, i: Int) {
  require 0 <= i < series.earlier.size + Int(series.game.turn() is none)

  spec as_signed = if i < series.earlier.size { series.history()[i] } else { series }
  claim if series.standings() returns standings and as_signed.treaty() returns treaty {
    standings.treaties[i] == treaty
  }

  later_dinners_change_no_treaty(series.earlier, as_signed.earlier, i)
}

// Going on to the next dinner neither loses a treaty, changes one, nor counts one again.
pub proof fn next_dinner_keeps_the_standings(series: Series, fresh: Dinner) {
  spec next = series.next_dinner(fresh)
  claim if series.standings() returns was and next.standings() returns now { now == was }

  later_dinners_change_no_treaty(series.earlier, next.earlier, series.earlier.size)
}

// Names have no say in any verdict or score.
pub proof fn names_change_no_score(series: Series, other: Series) {
  require series.earlier == other.earlier and series.game == other.game
  claim if series.treaty() returns one and other.treaty() returns another { one == another }
  claim if series.standings() returns one and other.standings() returns another { one == another }
}

proof fn later_dinners_change_no_treaty(games: [Game], others: [Game], count: Int) {
  require 0 <= count <= min(games.size, others.size) and games[..count] == others[..count]
  claim if treaties_of(games) returns these and treaties_of(others) returns those {
    these[..count] == those[..count]
  }

  if count > 0 { later_dinners_change_no_treaty(games, others, count - 1) }
}
