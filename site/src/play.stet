// The game that's on the table.
import ./rules/dinner { Dinner }
import ./rules/game { Game }
import ./rules/survey { Survey }
import ./rules/treaty { Treaty }

pub var game = Game(Dinner.lay(Random.below(1_000_000)), :town)

pub live survey = Survey(@game.caps)
pub live treaty = Treaty(@game.dinner, @survey)
