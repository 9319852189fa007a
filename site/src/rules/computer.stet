// The relatives that the computer can play. Each imagines a number of flicks, picks the one that it
// likes best, and then makes it with a less than steady hand.
import json { Json }
import random { Rng }
import ./game { Game }
import ./leftovers { Leftovers }
import ./slide { Flick, widest_angle }

// `wobble` is the usual error in the angle, in tenths of a degree.
pub table Relative | label: Str          | ideas: Int | wobble: F64 {
  pip              | "Cousin Pip"        | 6          | 40.0
  norbert          | "Uncle Norbert"     | 48         | 15.0
  agatha           | "Great-Aunt Agatha" | 480        | 3.0
}

pub Relative is Json

data Idea { flick: Flick, merit: F64 }

// A search that can be spread over many frames.
pub type Plan { relative: Relative, rng: Rng, tried: Int = 0, best: Idea? = none }

pub fn Plan.new(relative: Relative, seed: Int) -> Plan { Plan { relative, rng: random.new(seed) } }

pub fn Plan.is_ready(self) -> Bool { @tried >= @relative.ideas }

// Weighs one more idea. The last quarter of them are small changes to the best so far.
pub fn Plan.think(edit self, game: Game, leftovers: Leftovers) {
  flick = if @best is some(best) and @tried * 4 >= @relative.ideas * 3 {
    shaken(best.flick, 25.0, edit @rng)
  } else {
    Flick { angle: @rng.between(-600, 600), power: @rng.between(5, 100) }
  }

  merit = merit_of(flick, game, leftovers)
  if merit > (@best?.merit else -F64.infinity()) { @best = Idea { flick, merit } }
  @tried += 1
}

pub fn Plan.flick(edit self) -> Flick {
  best = @best else panic("a plan needs at least one idea")
  shaken(best.flick, @relative.wobble, edit @rng)
}

fn shaken(flick: Flick, wobble: F64, edit rng: Rng) -> Flick {
  angle = F64(flick.angle) + rng.normal() * wobble
  power = F64(flick.power) + rng.normal() * wobble / 10.0
  Flick {
    angle: angle.round().to_int_clamped(-widest_angle, widest_angle),
    power: power.round().to_int_clamped(1, 100),
  }
}

// The lead in points after this flick. Until the end, caps on the table count for something too.
fn merit_of(flick: Flick, game: Game, leftovers: Leftovers) -> F64 {
  family = game.turn() else return 0.0
  var imagined = copy game
  imagined.play(flick)
  treaty = imagined.treaty(leftovers)
  lead = treaty.score(family) - treaty.score(family.rival())
  if imagined.turn() is none { return F64(lead) }

  spare_caps = imagined.caps.sum(cap => if cap.family == family { 1 } else { -1 })
  F64(lead) + F64(spare_caps)
}
