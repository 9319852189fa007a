import ./dinner { Dinner, plain_dinner }

fn choose(relative: Relative, game: Game, seed: Int) -> Flick {
  var plan = Plan(relative, seed)
  while not plan.is_ready() { plan.think(game) }
  plan.flick()
}

// Each of the two opens half of the games.
fn wins_in_ten(player: Relative, opponent: Relative) -> Int {
  var wins = 0
  for seed in 0..10 {
    var game = Game(Dinner.lay(seed), Family.all[seed % 2])
    while game.turn() is some(family) {
      relative = if family == :town { player } else { opponent }
      game.play(choose(relative, game, seed * 100 + game.turns_taken))
    }

    if game.treaty().winner() == Family.town { wins += 1 }
  }

  wins
}

test "the elders usually beat the young" {
  set_time_limit(120s)
  expect wins_in_ten(:norbert, :pip) >= 6
  expect wins_in_ten(:agatha, :norbert) >= 7
}

test "Agatha opens by taking the lead, from either seat" (family: Family) {
  var game = Game(plain_dinner(), family)
  game.play(choose(:agatha, game, 1))
  expect game.treaty().winner() == family
}
