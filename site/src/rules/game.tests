import ./cloth { country, town }
import ./dinner { plain_dinner }

const tap = Flick { angle: 300, power: 10 }

test "the families take six turns each, and then nothing more happens" (opener: Family) {
  var game = Game(plain_dinner(), opener), turns = List<Family>()
  while game.turn() is some(family) {
    turns.push(family)
    game.play(tap)
  }

  expect turns == List.filled(6, [opener, opener.rival()]).flat_map(pair => pair)
  ended = copy game
  game.play(tap)
  expect game == ended and game.next_cap() is none
}

test "a cap that falls off uses up the turn, and holds nothing" {
  var game = Game(plain_dinner(), :town)
  opening = game.treaty()
  game.play(Flick { angle: 850, power: 100 })
  expect game.caps == [town(60, 600), country(1940, 600)]
  expect game.caps_left(:town) == 5 and game.turn() == Family.country
  expect game.treaty() == opening
}

test "the next cap waits beside one that has stopped on the tee" {
  var game = Game(plain_dinner(), :town)
  game.play(Flick { angle: 0, power: 1 })
  game.play(tap)
  expect game.next_cap() == town(180, 670)
}

test "all fourteen caps can stay on the table, each where it stopped" {
  var game = Game(plain_dinner(), :town)
  for angle in [-800, -500, -200, 200, 500, 800] {
    for family in Family.all {
      before = copy game.caps
      game.play(Flick { angle, power: 8 })
      expect game.caps[..before.size] == before
      expect game.caps[before.size..].map(cap => cap.family) == [family]
    }
  }

  expect game.caps.size == 14
}
