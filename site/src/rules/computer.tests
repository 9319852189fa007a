import ./cloth { Family, raid, seat_caps, town }
import ./dinner { Dinner, plain_dinner }
import ./game { plain_game }

fn choose(relative: Relative, game: Game, seed: Int) -> Flick {
  var plan = Plan(relative, seed)
  while not plan.is_ready() { plan.think(game, Leftovers()) }
  plan.flick()
}

// Each of the two opens half of the games.
fn wins_in_ten(player: Relative, opponent: Relative) -> Int {
  var wins = 0
  for seed in 0..10 {
    var game = Game(Dinner.lay(seed), Family.all[seed % 2])
    while game.turn() is some(family) {
      relative = if family == :town { player } else { opponent }
      game.play(choose(relative, game, seed * 100 + game.turns_taken))
    }

    if game.treaty(Leftovers()).winner() == Family.town { wins += 1 }
  }

  wins
}

test "the elders usually beat the young" {
  set_time_limit(120s)
  expect wins_in_ten(:norbert, :pip) >= 6
  expect wins_in_ten(:agatha, :norbert) >= 7
}

test "Agatha opens by taking the lead, from either seat" (family: Family) {
  var game = Game(plain_dinner(), family)
  game.play(choose(:agatha, game, 1))
  expect game.treaty(Leftovers()).winner() == family
}

test "the computer would rather win the eggs than the peas, until the peas are worth more" {
  game = plain_game(seat_caps + [town(1400, 900)], 11)
  (for_peas, for_eggs) = (Flick { angle: -260, power: 15 }, Flick { angle: -460, power: 10 })

  // A dish that's taken from Town moves the lead by twice its worth.
  expect merit_of(for_eggs, game, Leftovers()) - merit_of(for_peas, game, Leftovers()) == 2.0

  raided = plain_game(raid, 12)
  var leftovers = Leftovers()
  for _ in 0..3 { leftovers = raided.treaty(leftovers).leftovers() }
  expect merit_of(for_peas, game, leftovers) - merit_of(for_eggs, game, leftovers) == 4.0
}
