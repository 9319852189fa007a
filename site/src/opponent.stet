// The computer's turns. It always plays for Country.
import crc
import json
import ./play
import ./rules/computer { Plan }
import ./rules/slide { Flick }

// This is few enough to leave the page smooth while it thinks.
const ideas_per_frame = 8
const wind_up_steps = 20

// The flick that it's lining up.
pub var aim: Flick? = none

task take_turn {
  run while play.is_computers_turn
  restart on play.series, play.opponent

  @aim = none

  // Its luck comes from the game, so tabs that take this turn at the same instant flick alike.
  luck = crc.crc32(0, json.encode(play.game))
  var plan = Plan(play.opponent else return, luck)

  // The pause leaves time to read the news.
  await sleep(1200ms)
  while not plan.is_ready() {
    for _ in 0..ideas_per_frame {
      if not plan.is_ready() { plan.think(play.game, play.leftovers) }
    }

    _ = await Window.next_frame()
  }

  flick = plan.flick()
  await wind_up(flick)
  play.shoot(flick)
}

fn wind_up(flick: Flick) {
  for step in 1..=wind_up_steps {
    @aim = Flick { ..flick, power: max(flick.power * step / wind_up_steps, 1) }
    await sleep(25ms)
  }

  await sleep(300ms)
  @aim = none
}
