import test_tabs { css, open_tab, wait }
import ../viewer { skip_to, turn_wheel, words }

with test_tabs

test "the report waits for full time, and then explains a loss" {
  set_time_limit(120s)
  tab = open_tab("/?heat=8")
  skip_to(tab, :far_leg)
  expect tab.count(css(".verdict")) == 0
  turn_wheel(tab, 5000.0)
  expect words(tab, ".verdict") == "Beaten by Inter"
  expect words(tab, ".summary")
    == "You locked in 13 beetles, and 6 reached a white flower. "
      + "7 ran out of fuel and swam home. You had 1 tile left over."
  expect words(tab, ".option .score") == "2 | 4 | 6 | 7 | 9 | 10 | 9 | 7 | 6 | 4 | 2"
  expect words(tab, ".advice") == "Heats 4, 5 and 6 win here."
  expect words(tab, ".option:has(svg) .setting") == "4 | 5 | 6"
  expect tab.count(css("[aria-current] .block")) == 13
  expect tab.count(css("[aria-current] .counts")) == 6
}

test "a column replays the pond at its heat, from the top" {
  set_time_limit(120s)
  tab = open_tab("/?heat=8")
  turn_wheel(tab, 50_000.0)
  tab.click("Heat 7: 7 points from 12 beetles")
  wait(1s)
  expect tab.value("Heat") == "7" and words(tab, ".clock") == "17:00"
  skip_to(tab, :full_time)
  tab.click("Read the match report")
  expect words(tab, ".verdict") == "Real Victoria share the title"
  expect 0.0 < tab.bounding_box(css(".verdict")).y < 400.0
}

test "the next pond starts in the afternoon, with the same lily" {
  set_time_limit(120s)
  tab = open_tab("/?pond=gale&lily=inter&heat=4")
  turn_wheel(tab, 50_000.0)
  expect words(tab, ".verdict") == "Inter Nymphaea win!"
  tab.click("On to Mirror Lagoon")
  wait(1s)
  expect words(tab, ".clock, .venue") == "17:00 | Mirror Lagoon"
    and tab.is_checked("Inter Nymphaea")
}
