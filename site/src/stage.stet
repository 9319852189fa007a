// The table as something to play on.
import ./aiming
import ./fingers
import ./opponent
import ./picture/scene { Scene }
import ./picture/shot { Impacts, Tee }
import ./play
import ./pointing
import ./screen

pub view Stage() {
  <div
    class="stage"
    class.ready={play.is_persons_turn}
    on.pointerdown={
      aiming.press(event)
      pointing.press(event)
    }
    on.pointermove={
      aiming.move(event)
      pointing.move(event)
    }
    on.pointerup={
      aiming.release(event)
      pointing.release(event)
    }
    on.pointercancel={aiming.cancel()}
    on.touchmove={fingers.hold_page_still(event.handle)}
  >
    <Scene
      dinner={play.game.dinner}
      survey={play.survey}
      treaty={play.treaty}
      is_upright={screen.is_upright}
      pointed_at={pointing.shown}
      on.point={pointing.point_at(value)}
      on.press={pointing.press_dish(value)}
    >
      <Impacts impacts={play.impacts}/>
      if play.turn is not none {
        <Tee
          game={play.game}
          aim={if play.is_computers_turn { opponent.aim } else { aiming.shown }}
        />
      }
    </Scene>
  </div>
}
