// One dinner, from the first flick to the last.
import json { Json }
import ./cloth { Cap, Family, cap_count }
import ./dinner { Dinner, Dish }
import ./leftovers { Leftovers }
import ./room { are_apart }
import ./slide { Flick, Slide, falls, was_hit }
import ./survey { Survey, is_just }
import ./tee { place_to_wait }
import ./treaty { Treaty }

// Each family has this many to flick, besides the one that starts on its seat.
pub const caps_in_hand = 6

pub type Game {
  pub readonly dinner: Dinner,
  pub readonly opener: Family,
  pub readonly caps: List<Cap>,
  pub readonly turns_taken: Size,
}
  claim @turns_taken <= 2 * caps_in_hand

  // A family never has more than the cap from its seat and those that it has flicked.
  claim cap_count(@opener, @caps) <= 1 + (@turns_taken + 1) / 2
  claim cap_count(@opener.rival(), @caps) <= 1 + @turns_taken / 2

pub Game is Json

pub fn Game.new(take dinner: Dinner, opener: Family) -> Game {
  claim result.dinner == dinner and result.opener == opener and result.turn() == opener
  claim every family: Family { result.caps_left(family) == 6 }
  claim are_apart(result.caps)
  claim result.caps == [
    Cap { family: :town, at: Family.town.seat() },
    Cap { family: :country, at: Family.country.seat() },
  ]

  caps = Family.all.map(family => Cap { family, at: family.seat() })
  Game { dinner, opener, caps, turns_taken: 0 }
}

// The game at a match's next dinner. The last cap is an advantage, so the families take turns to
// open.
pub fn Game.next_game(self, take dinner: Dinner) -> Game {
  claim result.opener != @opener and result == Game(dinner, result.opener)

  Game(dinner, @opener.rival())
}

// It's none once the last cap has been flicked.
pub fn Game.turn(self) -> Family? {
  claim (result is none) == (@caps_left(:town) == 0 and @caps_left(:country) == 0)
  claim if result is some(family) { @caps_left(family) > 0 }

  if @turns_taken == 2 * caps_in_hand { return none }
  if @turns_taken % 2 == 0 { @opener } else { @opener.rival() }
}

pub fn Game.caps_left(self, family: Family) -> Int {
  caps_in_hand - (@turns_taken + if family == @opener { 1 } else { 0 }) / 2
}

// The next cap, where it waits to be flicked. It moves aside if another has stopped on the tee.
pub fn Game.next_cap(self) -> Cap? {
  claim result?.family == @turn()

  // It's clear of every cap on the table, each of which is 60 mm across.
  claim if result is some(waiting) {
    every cap in @caps { cap.at.squared_distance(waiting.at) > 60 * 60 }
  }

  family = try @turn()
  proof no_more_than_both_counts(@caps)
  Cap { family, at: place_to_wait(family, @caps) }
}

// The start of what this flick would do.
pub fn Game.launch(self, flick: Flick) -> Slide? { Slide(@dinner, @caps, try @next_cap(), flick) }

// The same slide, once every cap has stopped.
pub fn Game.outcome(self, flick: Flick) -> Slide? {
  claim (result is none) == (@turn() is none)
  claim if result is some(slide) and @next_cap() is some(flicked) {
    slide.is_over() and slide.lineup() == @caps + [flicked]
  }

  claim if result is some(slide) and are_apart(@caps) { are_apart(slide.caps()) }

  var slide = try @launch(flick)
  slide.finish()
  slide
}

// Takes a whole turn. It does nothing once the game is over.
pub fn Game.play(edit self, flick: Flick) {
  claim @dinner == old @dinner and @opener == old @opener
  claim if (old self).turn() is none { identical(self, old self) }
  claim if (old self).turn() is some(family) {
    @turn() != family
      and @caps_left(family) == (old self).caps_left(family) - 1
      and @caps_left(family.rival()) == (old self).caps_left(family.rival())
  }

  // The table is as the slide left it. So it gains the flicked cap, and loses only what fell, and
  // a cap that wasn't hit is just where it was.
  claim if (old self).outcome(flick) returns some(slide) {
    @caps == slide.caps()
      and every family: Family {
        cap_count(family, @caps) + falls(family, slide.impacts)
          == cap_count(family, old @caps) + Int((old self).turn() == family)
      }
      and every i, cap in old @caps { was_hit(i, slide.impacts) or @caps.has(cap) }
  }

  // This isn't a claim of the type, since a game that was saved before it held should still open.
  claim if are_apart(old @caps) { are_apart(@caps) }

  slide = @outcome(flick) else return
  @caps = slide.caps()
  @turns_taken += 1
}

// The treaty that would be signed if the game ended now.
pub fn Game.treaty(self, leftovers: Leftovers) -> Treaty {
  claim every plate in @dinner.plates { is_just(result.verdict(plate.dish), plate.at, @caps) }
  claim every dish: Dish { result.clause(dish).extra == leftovers.extra(dish) }

  Treaty(@dinner, Survey(@caps), leftovers)
}

proof fn no_more_than_both_counts(caps: [Cap]) {
  claim caps.size == cap_count(:town, caps) + cap_count(:country, caps)
}
