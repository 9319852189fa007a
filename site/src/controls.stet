// Another way to flick, for a keyboard or a careful hand.
import ./aiming
import ./ending/reading
import ./ending/way_on
import ./play
import ./presses
import ./rules/slide { widest_angle }

pub view Controls() {
  if play.is_over {
    <div id="afters" class="afters">
      if way_on.label is some(label) {
        <button class="primary" on.click={play.move_on()}>{label}</button>
      }
      <button class="read" on.click={reading.read_current()}>"Read the treaty"</button>
    </div>
  } else {
    <Sliders/>
  }
}

view Sliders() {
  live aim = presses.pulled else aiming.dialed

  fn flick() {
    presses.call_off_drag()
    aiming.flick_as_dialed()
  }

  // The button isn't disabled between turns, since it would lose the keyboard's focus.
  <form class="controls" on.submit={flick()}>
    <label for="aim">"Aim"</label>
    <input
      id="aim"
      type="range"
      min={-widest_angle}
      max={widest_angle}
      step="5"
      aria-valuetext={describe(@aim.angle)}
      value={@aim.angle}
      on.input={aiming.dial_angle(value)}
    />
    <span class="reading">{describe(@aim.angle)}</span>
    <label for="power">"Power"</label>
    <input
      id="power"
      type="range"
      min="1"
      max="100"
      value={@aim.power}
      on.input={aiming.dial_power(value)}
    />
    <span class="reading">"{@aim.power}%"</span>
    <button class="primary" aria-disabled={not play.is_persons_turn}>"Flick"</button>
  </form>
}

fn describe(angle: Int) -> Text {
  if angle == 0 { return "straight" }
  "{angle.abs() / 10}.{angle.abs() % 10}° {if angle < 0 { "left" } else { "right" }}"
}
