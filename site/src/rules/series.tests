import random
import ./cloth { Cap, country, raid, seat_caps, town }
import ./dinner { Dish, plain_dinner }
import ./game { plain_game }
import ./survey { Survey }

// Four ways for a dinner to end on the plain table.
pub type Finish = quiet | towns_nudge | countrys_nudge | raid

pub fn Finish.caps(self) -> List<Cap> {
  match self {
    :quiet => seat_caps
    :towns_nudge => seat_caps + [town(300, 600)]
    :countrys_nudge => seat_caps + [country(1700, 600)]
    :raid => raid
  }
}

// A match that Town opened, on plain tables. The last of these dinners is on the table.
pub fn plain_series(length: Length, finishes: [Finish], turns_taken: Size = 12) -> Series {
  var games = List<Game>()
  for i, finish in finishes {
    turns = if i == finishes.size - 1 { turns_taken } else { 12 }
    games.push(plain_game(finish.caps(), turns, opener: Family.all[i % 2]))
  }

  game = games.pop() else panic("a match has a dinner")
  Series.restore(length, games, game, []) else panic("the match has too many dinners")
}

pub fn single_dinner(game: Game) -> Series {
  Series.restore(:one_dinner, [], game, []) else panic("any game makes a single dinner")
}

fn scores(treaty: Treaty) -> (Int, Int) { (treaty.score(:town), treaty.score(:country)) }

fn totals(standings: Standings) -> (Int, Int) {
  (standings.total(:town), standings.total(:country))
}

fn worths(treaty: Treaty) -> List<Int> { treaty.clauses.map(clause => clause.points()) }

test "a leftover builds up until it's won, and then has its usual worth again" {
  standings = plain_series(:holidays, [:raid, :quiet, :towns_nudge, :countrys_nudge]).standings()
  expect standings.treaties.map(scores) == [(0, 3), (14, 12), (17, 8), (8, 15)]
  expect standings.treaties.map(treaty => treaty.clause(:turkey).points()) == [5, 6, 7, 5]
  expect standings.treaties.map(treaty => treaty.clause(:pie).points()) == [3, 4, 3, 3]
  expect totals(standings) == (39, 38) and standings.leader() == Family.town
}

test "the higher total takes the match, whoever won more dinners" {
  standings = plain_series(:holidays, [:raid, :towns_nudge, :raid, :raid]).standings()
  expect standings.treaties.map(scores) == [(0, 3), (22, 10), (0, 3), (0, 3)]
  expect totals(standings) == (22, 19) and standings.leader() == Family.town
}

test "equal totals leave honors even" {
  standings = plain_series(:weekend, [:towns_nudge, :countrys_nudge]).standings()
  expect totals(standings) == (23, 23) and standings.leader() is none
}

test "after three raids, nine dishes are worth three points more" {
  treaty = plain_series(:holidays, [:raid, :raid, :raid]).next_dinner(Dinner.lay(1)).treaty()
  expect worths(treaty) == [8, 6, 6, 5, 5, 5, 2, 4, 1, 4, 4] and scores(treaty) == (24, 18)
}

test "a saved match can't have too many dinners, or an earlier one that's unfinished" {
  (ended, begun) = (plain_game([], 12), plain_game([], 11))
  expect Series.restore(:weekend, [ended], begun, []) is not none
  expect Series.restore(:weekend, [ended, ended], begun, []) is none
  expect Series.restore(:weekend, [begun], ended, []) is none
}

test "a match goes as it would with the score kept by hand" (
  length: Length,
  seed: Int,
  is_rematch: Bool,
) {
  tables = List.filled_by(5, i => Dinner.lay(i))
  var rng = random.new(seed), series = Series(length, tables[0])
  if is_rematch { series = series.rematch(tables[0]) }
  var points = Dish.all.map(dish => dish.points), sums = [0, 0], signed = List<Treaty>()
  var endings = List<Series>()
  for i in 0..length.dinners {
    expect series.number() == i + 1 and series.history() == endings
    expect series.game == Game(tables[[0, 0, 2, 2][i]], Family.all[(i + Int(is_rematch)) % 2])
    for turn in 0..12 {
      expect worths(series.treaty()) == points and series.standings().treaties == signed
      expect series.next_dinner(tables[4]) == series
      expect series.signed_by() == Names {}
      flick = Flick { angle: rng.between(-600, 600), power: rng.between(1, 80) }
      series.play(flick, Names { town: "Ann {i}", country: "Bob {turn}" })
    }

    series.play(Flick { angle: 0, power: 5 }, Names { town: "Too late" })
    expect series.signed_by() == Names { town: "Ann {i}", country: "Bob 11" }
    expect Series.restore(length, series.earlier, series.game, series.signers) == series

    for j, plate in series.game.dinner.plates {
      if Survey(series.game.caps).verdict(plate.at) is :won(family) {
        sums[Int(family)] += points[j]
        points[j] = plate.dish.points
      } else {
        points[j] += 1
      }
    }

    endings.push(series)
    signed.push(series.treaty())
    expect totals(series.standings()) == (sums[0], sums[1])
    series = series.next_dinner(tables[i + 1])
  }

  expect series.number() == length.dinners and series.standings().treaties == signed
  again = series.rematch(tables[4])
  expect again.game == Game(tables[4], if is_rematch { :town } else { :country })
  expect again.leftovers() == Leftovers() and totals(again.standings()) == (0, 0)
  expect again.signers == []
}
