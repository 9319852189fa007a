import random
import ./cloth { Spot, country, seat_caps, town }
import ./dinner { plain_dinner }

const tap = Flick { angle: 300, power: 10 }

// From either tee, this misses every plate and goes over the side.
pub const off_the_table = Flick { angle: 850, power: 100 }

test "the families take six turns each, and then nothing more happens" (opener: Family) {
  var game = Game(plain_dinner(), opener), turns = List<Family>()
  while game.turn() is some(family) {
    turns.push(family)
    game.play(tap)
  }

  expect turns == List.filled(6, [opener, opener.rival()]).flat_map(pair => pair)
  ended = copy game
  game.play(tap)
  expect game == ended and game.next_cap() is none
}

test "on any table, README.md's first turn slides 120 mm and takes the turkey" (seed: Int) {
  var game = Game(Dinner.lay(seed), :town)
  expect game.treaty(Leftovers()).verdict(:turkey) == :neutral
  game.play(Flick { angle: 0, power: 5 })
  expect game.caps == seat_caps + [town(300, 600)]
  expect game.treaty(Leftovers()).verdict(:turkey) == :won(:town)
}

test "a cap that falls off uses up the turn, and holds nothing" {
  var game = Game(plain_dinner(), :town)
  opening = game.treaty(Leftovers())
  game.play(off_the_table)
  expect game.caps == seat_caps
  expect game.caps_left(:town) == 5 and game.turn() == Family.country
  expect game.treaty(Leftovers()) == opening
}

test "the next cap waits beside one that has stopped on the tee" {
  var game = Game(plain_dinner(), :town)
  game.play(Flick { angle: 0, power: 1 })
  game.play(tap)
  expect game.next_cap() == town(180, 670)
}

test "Country's next cap moves to its own right, as Town's does" {
  var game = Game(plain_dinner(), :country)
  game.play(Flick { angle: 0, power: 1 })
  game.play(tap)
  expect game.next_cap() == country(1820, 530)
}

test "all fourteen caps can stay on the table, each where it stopped" {
  var game = Game(plain_dinner(), :town)
  for angle in [-800, -500, -200, 200, 500, 800] {
    for family in Family.all {
      before = copy game.caps
      game.play(Flick { angle, power: 8 })
      expect game.caps[..before.size] == before
      expect game.caps[before.size..].map(cap => cap.family) == [family]
    }
  }

  expect game.caps.size == 14
}

test "the next cap finds room when all seven places round the tee are blocked" {
  blockers: List<Cap> = [town(180, 420), town(180, 500), country(180, 635), country(180, 775)]
  expect plain_game(blockers, 10).next_cap() == town(180, 880)
}

test "the next cap waits a row further back when its whole row is blocked" {
  row = List.filled_by(9, i => Cap {
    family: Family.all[i % 2],
    at: Spot { x: 180, y: 75 + i * 140 },
  })

  expect plain_game(row, 10).next_cap() == town(50, 600)
  expect plain_game(row + [town(60, 600)], 10).next_cap() == town(50, 670)
}

fn expect_nothing_overlaps(game: Game) {
  for i, cap in game.caps {
    for other in game.caps[..i] { expect cap.at.squared_distance(other.at) >= 60 * 60 }
    for plate in game.dinner.plates {
      expect cap.at.squared_distance(plate.at) >= (plate.dish.radius + 30).pow(2)
    }
  }
}

test "a cap that's squeezed between others comes to rest clear of them" {
  // These once ended with two caps 58 mm apart.
  flicks = [
    (524, 4), (-1, 75), (216, 2), (99, 93), (382, 2), (-5, 77), (-791, 2), (-321, 93), (599, 2),
    (161, 72), (-453, 3),
  ]

  var game = Game(plain_dinner(), :town)
  for (angle, power) in flicks {
    game.play(Flick { angle, power })
    expect_nothing_overlaps(game)
  }
}

test "nothing overlaps after any flick of a crowded game" (seed: Int, opener: Family) {
  var rng = random.new(seed), game = Game(Dinner.lay(seed), opener)
  hardest = [4, 20, 100][rng.below(3)]
  while game.turn() is not none {
    flick = Flick { angle: rng.between(-300, 300), power: rng.between(1, hardest) }
    var shown = game.launch(flick) else panic("there's a turn to take")
    for _ in 0..480 { shown.step() }
    game.play(flick)
    expect_nothing_overlaps(game)

    // No cap hops from where the page showed it stop.
    expect shown.is_over() and shown.caps().size == game.caps.size
    for i, cap in shown.caps() { expect cap.at.squared_distance(game.caps[i].at) <= 2 * 2 }
  }
}

// The same cap, had the players changed ends.
fn from_other_end(cap: Cap) -> Cap {
  Cap { family: cap.family.rival(), at: Spot { x: 2000 - cap.at.x, y: 1200 - cap.at.y } }
}

test "a flick does the same from either seat" (seed: Int, opener: Family) {
  var rng = random.new(seed), game = Game(Dinner.lay(seed), opener)
  hardest = [4, 20, 100][rng.below(3)]
  while game.next_cap() is some(waiting) {
    var swapped = Game { ..game, opener: opener.rival(), caps: game.caps.map(from_other_end) }
    expect swapped.next_cap() == from_other_end(waiting)
    expect swapped.treaty(Leftovers()).score(:town) == game.treaty(Leftovers()).score(:country)

    flick = Flick { angle: rng.between(-600, 600), power: rng.between(1, hardest) }
    game.play(flick)
    swapped.play(flick)
    expect swapped.caps.map(cap => cap.family) == game.caps.map(cap => cap.family.rival())

    // Half a millimeter can be rounded either way, and a nudge of one can go either way too.
    for i, cap in game.caps {
      expect swapped.caps[i].at.squared_distance(from_other_end(cap).at) <= 2 * 2
    }
  }
}

// A game on the plain table, for other tests.
pub fn plain_game(caps: List<Cap>, turns_taken: Size, opener: Family = :town) -> Game {
  Game { dinner: plain_dinner(), opener, caps, turns_taken }
}
