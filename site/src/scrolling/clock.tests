import test_tabs { open_tab }
import ../viewer { skip_to, turn_wheel, words }

with test_tabs

test "scrolling runs the clock and the commentary, both ways" {
  set_time_limit(120s)
  tab = open_tab("/")
  expect words(tab, ".clock") == "17:00"
  turn_wheel(tab, 50_000.0)
  expect words(tab, ".clock, .chapter, .latest h3 span") == "20:30 | Second night | Full time"
  expect tab.value("Time") == "21"
  turn_wheel(tab, -50_000.0)
  expect words(tab, ".clock, .feed h3 span") == "17:00 | Welcome to Mirror Lagoon"
}

test "the commentary waits for the picture" {
  set_time_limit(120s)
  tab = open_tab("/")
  skip_to(tab, :rush)
  expect words(tab, ".feed h3 span") == "Here comes the rush! | The third wave | The second wave"
  turn_wheel(tab, 400.0)
  expect words(tab, ".latest h3 span") == "Here comes the rush!"
  turn_wheel(tab, 150.0)
  expect words(tab, ".clock, .latest h3 span") == "21:15 | The petals shut"
  expect tab.value("Time") == "7"
}

test "with reduced motion, the picture steps from beat to beat" {
  set_time_limit(120s)
  tab = open_tab("/")
  tab.set_reduced_motion(true)
  skip_to(tab, :rush)
  turn_wheel(tab, 400.0)
  expect words(tab, ".clock") == "20:40"
}
