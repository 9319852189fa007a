// A flick is settled and saved at once, and this then acts it out, a frame at a time.
import ./rules/slide { Impact, Slide, step_seconds }
import ./sound

// It's none once the caps have stopped.
pub var slide: Slide? = none

// What the latest flick has hit so far.
pub var impacts: List<Impact> = []

// A flick is shown for longer than a double click lasts, so that the second click can't take the
// next player's turn.
const shortest_showing_seconds = 0.6

pub fn act_out(take moving: Slide) {
  @impacts = []
  var last_frame: F64? = none, seconds_owed = 0.0, seconds_shown = 0.0
  while not moving.is_over() or seconds_shown < shortest_showing_seconds {
    @slide = copy moving
    now = await Window.next_frame()

    // A hidden tab gets no frames, so a long gap counts as a short one.
    seconds_owed += min(now - (last_frame else now), 100.0) / 1000.0
    last_frame = now
    while seconds_owed >= step_seconds {
      moving.step()
      seconds_owed -= step_seconds
      seconds_shown += step_seconds
    }

    for impact in moving.impacts[@impacts.size..] { sound.impact(impact) }
    @impacts = copy moving.impacts
  }

  @slide = none
}

pub fn clear() { (@slide, @impacts) = (none, []) }
