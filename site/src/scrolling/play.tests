// What starts and stops Play. test/scroll_bar.mjs has the scroll bar.
import test_tabs { css, open_tab, wait }
import ../viewer { open_at, press, scrolled, scrolling_keys, skip_to, touch, turn_wheel, words }

with test_tabs

test "Play scrolls until it's paused, or the wheel takes over" {
  set_time_limit(120s)
  tab = open_tab("/")
  tab.set_frame_rate(4)
  tab.click("Play")
  wait(7s)
  tab.click("Pause")
  wait(10s)
  expect words(tab, ".clock") == "18:00"

  tab.click("Play")
  wait(1s)
  turn_wheel(tab, -5000.0)
  wait(5s)
  expect tab.is_visible("Play") and words(tab, ".clock") == "17:00"
}

test "Play stops at the match report, and then starts over" {
  set_time_limit(120s)
  tab = open_tab("/")
  skip_to(tab, :far_leg)
  tab.set_frame_rate(4)
  tab.click("Play")
  wait(18s)
  expect words(tab, ".clock") == "20:30"
  tab.click("Play")
  wait(1s)
  expect tab.is_visible("Pause") and words(tab, ".clock") == "17:00"
}

test "the keys that press Play's button start it and stop it" {
  set_time_limit(120s)
  tab = open_tab("/")
  for key in ["space", "shift+space", "enter"] {
    tab.press_in("Play", key)
    tab.press_in("Pause", key)
    expect tab.is_visible("Play")
  }
}

test "Scroll into dusk starts Play" {
  set_time_limit(120s)
  tab = open_tab("/")
  tab.set_frame_rate(4)
  tab.click("Scroll into dusk")
  wait(7s)
  expect words(tab, ".clock") == "18:00"
}

test "Home stops Play, even if the page hasn't moved" {
  set_time_limit(120s)
  tab = open_tab("/")
  tab.set_frame_rate(4)
  tab.click("Play")
  tab.press("home")
  wait(7s)
  expect words(tab, ".clock") == "17:00"
}

// A smooth scroll hasn't moved the page by Play's next frame. The tests' browser doesn't scroll
// smoothly, so Meta is held to keep the page still.
test "every scrolling key takes over from Play before the page has moved, and Tab doesn't" {
  set_time_limit(120s)
  tab = open_tab("/")
  tab.set_frame_rate(10)
  for key in scrolling_keys.map(key => "meta+{key}") + ["tab"] {
    skip_to(tab, :small_hours)
    tab.click("Play")
    tab.click(css(".mosaic"))
    press(tab, key)
    expect tab.is_visible("Pause") == (key == "tab")
  }
}

test "Space takes over from Play just after Scroll into dusk" {
  set_time_limit(120s)
  tab = open_tab("/")
  tab.set_frame_rate(10)
  tab.click("Scroll into dusk")
  wait(2s)
  press(tab, "space")
  clock = words(tab, ".clock")
  wait(7s)
  expect words(tab, ".transport button, .clock") == "Play | {clock}"
}

test "after Scroll into dusk, every scrolling key stops Play, and none starts it again" {
  set_time_limit(180s)
  tab = open_tab("/")
  tab.set_frame_rate(10)
  for starter in ["click", "enter", "space"] {
    for key in scrolling_keys {
      turn_wheel(tab, -scrolled(tab))
      if starter == "click" {
        tab.click("Scroll into dusk")
      } else {
        tab.press_in("Scroll into dusk", starter)
      }

      wait(500ms)
      expect words(tab, ".transport button") == "Pause"
      for later_key in [key, "shift+space"] {
        press(tab, later_key)
        expect words(tab, ".transport button") == "Play"
      }
    }
  }
}

test "a swipe takes over from Play, even from a slider" {
  set_time_limit(120s)
  tab = open_at(390, 844, has_touch: true)
  tab.set_frame_rate(10)
  for start in ["Time", css(".feed")] {
    skip_to(tab, :midnight)
    tab.tap("Play")
    wait(1s)
    expect words(tab, ".transport button") == "Pause"
    touch(tab, start, 100.0, down: 40.0)
    expect words(tab, ".transport button") == "Play"
  }
}
