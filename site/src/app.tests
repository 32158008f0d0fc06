import test_tabs { css, open_tab, wait }
import ./viewer { skip_to, turn_wheel, words }

with test_tabs

test "scrolling runs the clock and the commentary, both ways" {
  set_time_limit(120s)
  tab = open_tab("/")
  expect words(tab, ".clock") == "17:00"
  turn_wheel(tab, 50_000.0)
  expect words(tab, ".clock, .chapter, .latest h3 span") == "20:30 | Second night | Full time"
  expect tab.value("Time") == "21"
  turn_wheel(tab, -50_000.0)
  expect words(tab, ".clock, .feed h3 span") == "17:00 | Welcome to Mirror Lagoon"
}

test "the commentary waits for the picture" {
  set_time_limit(120s)
  tab = open_tab("/")
  skip_to(tab, :rush)
  expect words(tab, ".feed h3 span") == "Here comes the rush! | The third wave | The second wave"
  turn_wheel(tab, 400.0)
  expect words(tab, ".latest h3 span") == "Here comes the rush!"
  turn_wheel(tab, 150.0)
  expect words(tab, ".clock, .latest h3 span") == "21:15 | The petals shut"
  expect tab.value("Time") == "7"
}

test "Play scrolls until it's paused, or the wheel takes over" {
  set_time_limit(120s)
  tab = open_tab("/")
  tab.set_frame_rate(4)
  tab.click("Play")
  wait(7s)
  tab.click("Pause")
  wait(10s)
  expect words(tab, ".clock") == "18:00"

  tab.click("Play")
  wait(1s)
  turn_wheel(tab, -5000.0)
  wait(5s)
  expect tab.is_visible("Play") and words(tab, ".clock") == "17:00"
}

test "Play stops at the match report, and then starts over" {
  set_time_limit(120s)
  tab = open_tab("/")
  skip_to(tab, :far_leg)
  tab.set_frame_rate(4)
  tab.click("Play")
  wait(18s)
  expect words(tab, ".clock") == "20:30"
  tab.click("Play")
  wait(1s)
  expect tab.is_visible("Pause") and words(tab, ".clock") == "17:00"
}

test "with reduced motion, the picture steps from beat to beat" {
  set_time_limit(120s)
  tab = open_tab("/")
  tab.set_reduced_motion(true)
  skip_to(tab, :rush)
  turn_wheel(tab, 400.0)
  expect words(tab, ".clock") == "20:40"
}

test "the page fits a small phone, a phone on its side and a laptop" {
  set_time_limit(120s)
  tab = open_tab("/?lily=sporting")
  for (width, height) in [(360, 640), (844, 390), (1280, 640)] {
    tab.resize(width, height)
    skip_to(tab, :afternoon)
    skip_to(tab, :siesta)
    expect not tab.overflows_horizontally(css("html"))
    expect tab.bounding_box(css(".scoreboard table")).width <= tab.bounding_box(css("#booth")).width
    for part in [".mosaic", ".account", ".scoreboard table", ".latest"] {
      box = tab.bounding_box(css(part))
      expect box.y >= 0.0 and box.y + box.height <= F64(height) and box.x + box.width <= F64(width)
    }
  }
}

test "random use never breaks a season" {
  set_time_limit(120s)
  tab = open_tab("/?lily=dynamo&season=4-8-2-6")
  tab.set_frame_rate(4)
  tab.run_random_steps(30)
  expect words(tab, ".account b") == "{tab.count(css(".gold"))} gold tiles"
}

test "random use never breaks the page" {
  set_time_limit(120s)
  tab = open_tab("/")
  tab.set_frame_rate(4)
  tab.run_random_steps(30)
  expect tab.count(css(".gold")) == 300
}
