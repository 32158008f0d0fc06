import test_tabs { BrowserTab, css, open_blank_tab, wait }
import ./viewer { skip_to, words }

with test_tabs

const the_game = "/?pond=mirror&lily=real&heat=5"

// After this many other pages, the browser no longer keeps one in memory.
const other_pages = 8

fn open_at(width: Int, height: Int) -> BrowserTab {
  tab = open_blank_tab()
  tab.resize(width, height)
  tab.visit(the_game)
  tab
}

fn leave_and_come_back(tab: BrowserTab, width: Int, height: Int) {
  for page in 0..other_pages { tab.visit("/?other={page}") }
  tab.resize(width, height)
  for _ in 0..other_pages { tab.back() }
  wait(1s)
}

test "coming back to the lock-in in a lower window doesn't give away the result" {
  set_time_limit(120s)
  (width, height, later_width, later_height) = each((390, 844, 844, 390), (1280, 900, 1280, 600))
  tab = open_at(width, height)
  skip_to(tab, :dawn)
  always(
    () => words(tab, ".clock") is "" | "17:00" | "06:00",
    () => leave_and_come_back(tab, later_width, later_height),
  )

  expect words(tab, ".clock, .latest h3 span") == "06:00 | Dawn, and your larder is BARE!"
  expect tab.count(css("#booth tr"), showing: "+ ?") == 4
}

test "coming back to the last flight in a taller window keeps it, and a link starts afresh" {
  set_time_limit(120s)
  tab = open_at(844, 390)
  skip_to(tab, :middle_leg)
  leave_and_come_back(tab, 390, 844)
  expect words(tab, ".clock, .chapter") == "19:30 | Second night"

  tab.visit("/?other=0")
  tab.visit(the_game)
  wait(1s)
  expect words(tab, ".clock") == "17:00"
}
