// The form in which the match is saved.
import json { Json }
import ./rules/computer { Relative }
import ./rules/game { Game }
import ./rules/names { Names }
import ./rules/series { Length, Series }

// The defaults open the older forms. A save from before there were matches is of one dinner.
pub data Saved is Json {
  game: Game? = none,
  opponent: Relative? = none,
  length: Length = :one_dinner,
  earlier: List<Game> = [],
  signers: List<Names> = [],
}

pub fn Saved.new(series: Series, opponent: Relative?) -> Saved {
  Saved {
    game: series.game,
    opponent,
    length: series.length,
    earlier: series.earlier,
    signers: series.signers,
  }
}

// It's none if no match has been saved, or the one that has breaks the rules.
pub fn Saved.series(self) -> Series? { Series.restore(@length, @earlier, try @game, @signers) }
