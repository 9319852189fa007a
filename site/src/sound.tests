import test_tabs { BrowserTab, becomes_true, css, open_blank_tab, open_tab, wait }
import ./helpers { cap_places, open_game, pull }
import ./rules/cloth { seat_caps, town }
import ./rules/computer { Relative }

test "the sound can be turned off, and stays off" with test_tabs {
  tab = open_tab("/")
  expect tab.attribute("Sound", "aria-pressed") == "true"
  tab.click("Sound")
  tab.reload()
  expect tab.attribute("Sound", "aria-pressed") == "false"
}

// It fails the test if a tone comes too soon for a browser to play it.
shared type Listener { is_on: Bool = false }

Listener is Speaker {
  fn switch_on(edit self) { @is_on = true }
  fn play(self, _tone: Tone) { expect @is_on }
}

fn flicks_heard() -> Int {
  Speaker.play.calls.count(call => call.args.tone.frequency == 240.0)
}

test "the first flick can be heard" with test_tabs, Speaker = Listener {} {
  tab = open_tab("/")
  pull(tab, -65.0, 0.0)
  tab.pointer_up()
  expect flicks_heard() == 1
}

test "the computer's flick can be heard once the sound is turned on"
    with test_tabs, Speaker = Listener {} {
  tab = open_game(seat_caps, turns_taken: 1, guest: Relative.pip)
  tab.set_frame_rate(10)
  tab.click("Sound")
  expect becomes_true(10s, () => tab.is_visible("Your flick"))
  expect flicks_heard() == 1
}

// The two notes for a family that's cut off, each time that they've sounded.
fn falling_notes() -> List<F64> {
  Speaker.play.calls.map(call => call.args.tone.frequency).filter(hz => hz == 311.0 or hz == 220.0)
}

test "two falling notes sound once when a family is cut off" with test_tabs, Speaker = Listener {} {
  tab = open_game(seat_caps + [town(1400, 900)], turns_taken: 1)
  tab.click("Sound")
  expect tab.texts(css(".score")) == ["22", "1"]
  helpers.flick(tab, -100, 30)
  wait(2s)
  expect cap_places(tab).last() == "1111 725" and tab.texts(css(".score")) == ["3", "15"]
  expect tab.texts(css(".facts"))
    == ["Country takes the turkey and 5 more dishes. Town is cut off from the cake and the eggs!"]
  expect falling_notes() == [311.0, 220.0]
}

test "neither note sounds for dishes that are only taken" with test_tabs, Speaker = Listener {} {
  tab = open_game(seat_caps)
  tab.click("Sound")
  helpers.flick(tab, 0, 5)
  wait(2s)
  expect tab.texts(css(".facts")) == ["Town takes the turkey and the sprouts."]
  expect flicks_heard() == 1 and falling_notes() == []
}

type Way = drag | finger | click | enter

fn take_turn(tab: BrowserTab, way: Way) {
  match way {
    :drag => {
      pull(tab, -65.0, 0.0)
      tab.pointer_up()
    }
    :finger => {
      tab.finger_down(css(".stage"), 300.0, 250.0)
      tab.finger_move(css(".stage"), 200.0, 250.0)
      tab.finger_up()
    }
    :click => tab.click("Flick")
    :enter => tab.press_in("Flick", "enter")
  }
}

test "however a flick is made, it's heard exactly if sound is on"
    with test_tabs, Speaker = Listener {} {
  set_time_limit(120s)
  (was_on, is_toggled) = (each(true, false), each(false, true))
  tab = open_blank_tab()
  tab.store(:local, "sound", "{was_on}")
  tab.visit("/")
  if is_toggled { tab.click("Sound") }
  take_turn(tab, each(Way.all))
  expect tab.is_visible("The border is moving…")
  if was_on != is_toggled {
    expect flicks_heard() == 1
  } else {
    expect Speaker.play.calls.is_empty()
  }
}
