// The table as something to play on.
import ./aiming
import ./motion
import ./opponent
import ./picture/scene { Scene }
import ./picture/shot { Impacts, Tee }
import ./play
import ./pointing
import ./presses
import ./screen

pub view Stage() {
  live persons_aim = if presses.is_dragging { presses.pulled } else { aiming.shown }
  live aim = if play.is_computers_turn { opponent.aim } else { @persons_aim }

  <div
    class="stage"
    class.ready={play.is_persons_turn}
    on.pointerdown={presses.press_stage(event)}
    on.pointermove={presses.move(event)}
    on.pointerup={presses.release(event)}
    on.pointercancel={presses.cancel(event)}
    on.touchmove={presses.hold_page_still(event.handle)}
  >
    <Scene
      dinner={play.game.dinner}
      survey={play.survey}
      treaty={play.treaty}
      is_upright={screen.is_upright}
      pointed_at={pointing.shown}
      on.point={pointing.point_at(value)}
    >
      <Impacts impacts={motion.impacts}/>
      if play.turn is not none { <Tee game={play.game} aim={@aim}/> }
    </Scene>
  </div>
}
