// The noises of the table, which are all made from plain tones.
import storage
import ./rules/slide { Impact }
import ./speaker { Speaker, Tone }

live setting = storage.slot("sound", true)

pub live is_on = @setting.value

pub fn toggle() {
  @setting.set(not @is_on)
  wake()
}

// A browser allows sound only after a press, so the page calls this as each one ends. A handler
// that needs sound at once calls it first.
pub fn wake() {
  if @is_on { Speaker.switch_on() }
}

pub fn flick() { tone(240.0, 0.25, 0.06) }

pub fn impact(impact: Impact) {
  volume = (impact.speed / 6000.0).clamp(0.02, 0.3)
  match impact.mishap {
    // A larger plate rings lower, and the second tone makes it sound like china.
    :hit_plate(dish) => {
      tone(120_000.0 / F64(dish.radius), volume, 0.5)
      tone(278_000.0 / F64(dish.radius), volume / 2.0, 0.25)
    }
    :hit_cap(_) => tone(2900.0, volume, 0.05)
    :fell(_) => for delay in [0.35, 0.52, 0.63, 0.7, 0.75] {
      tone(1500.0 + delay * 900.0, 0.16 - delay / 6.0, 0.06, delay: delay)
    }
  }
}

// Two falling notes, for a family that has just been cut off.
pub fn gasp() {
  tone(311.0, 0.16, 0.3)
  tone(220.0, 0.16, 0.7, delay: 0.22)
}

fn tone(frequency: F64, volume: F64, seconds: F64, delay: F64 = 0.0) {
  if @is_on { Speaker.play(Tone { frequency, volume, seconds, delay }) }
}
