// The sliders' aim, which every flick that a person makes goes through.
import ./play
import ./rules/slide { Angle, Flick, Power }
import ./sound

// What the sliders are set to. It's only shown on the table once someone has used them.
pub var dialed = Flick { angle: 0, power: 30 }
var is_dialing = false

pub live shown: Flick? = if @is_dialing { @dialed } else { none }

pub fn dial_angle(angle: Angle) { (@dialed.angle, @is_dialing) = (angle, true) }
pub fn dial_power(power: Power) { (@dialed.power, @is_dialing) = (power, true) }

pub fn flick_as_dialed() {
  sound.wake()
  if play.is_persons_turn { play.shoot(@dialed) }
}

// Makes a drag's flick, and leaves the sliders set to it.
pub fn let_go(pulled: Flick) {
  (@dialed, @is_dialing) = (pulled, false)
  flick_as_dialed()
}
