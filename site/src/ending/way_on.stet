// The button that goes on from a finished dinner. It clears the table for good, so a tab offers it
// only once it has shown that dinner's treaty. It also stands at the left, on the page and on the
// treaty, away from any late press on Flick or Read the treaty. rematch.tests checks both.
import ../play
import ./reading

// It's none while the button isn't offered.
pub live label: Text? = if not reading.has_shown_current {
  none
} else if play.is_match_over {
  "Rematch"
} else {
  "Next dinner"
}
