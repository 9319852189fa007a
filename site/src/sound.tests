import test_tabs { becomes_true, open_tab }
import ./helpers { open_game, opening_caps, pull }
import ./rules/computer { Relative }

test "the sound can be turned off, and stays off" with test_tabs {
  tab = open_tab("/")
  expect tab.attribute("Sound", "aria-pressed") == "true"
  tab.click("Sound")
  tab.reload()
  expect tab.attribute("Sound", "aria-pressed") == "false"
}

// It fails the test if a tone comes too soon for a browser to play it.
shared type Listener { is_on: Bool = false }

Listener is Speaker {
  fn switch_on(edit self) { @is_on = true }
  fn play(self, _tone: Tone) { expect @is_on }
}

fn flicks_heard() -> Int {
  Speaker.play.calls.count(call => call.args.tone.frequency == 240.0)
}

test "the first flick can be heard" with test_tabs, Speaker = Listener {} {
  tab = open_tab("/")
  pull(tab, -65.0, 0.0)
  tab.pointer_up()
  expect flicks_heard() == 1
}

test "the computer's flick can be heard once the sound is turned on"
    with test_tabs, Speaker = Listener {} {
  tab = open_game(opening_caps, turns_taken: 1, guest: Relative.pip)
  tab.set_frame_rate(10)
  tab.click("Sound")
  expect becomes_true(10s, () => tab.is_visible("Your flick"))
  expect flicks_heard() == 1
}
