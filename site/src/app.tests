import test_tabs { css, open_tab }
import ./viewer { words }

with test_tabs

test "random use never breaks a season" {
  set_time_limit(120s)
  tab = open_tab("/?lily=dynamo&season=4-8-2-6")
  tab.set_frame_rate(4)
  tab.run_random_steps(30)
  expect words(tab, ".account b") == "{tab.count(css(".gold"))} gold tiles"
}

test "random use never breaks the page" {
  set_time_limit(120s)
  tab = open_tab("/")
  tab.set_frame_rate(4)
  tab.run_random_steps(30)
  expect tab.count(css(".gold")) == 300
}
