import random { Rng }
import test_tabs { BrowserTab, css, open_blank_tab, wait }
import ../viewer {
  any_beat, any_length, is_in_view, moment_shown, open_at, scrolled, skip_to, the_game, turn_wheel,
  words,
}

with test_tabs

// After this many other pages, the browser no longer keeps one in memory.
const other_pages = 8

fn leave_and_come_back(tab: BrowserTab, width: Int, height: Int) {
  for page in 0..other_pages { tab.visit("/?other={page}") }
  tab.resize(width, height)
  for _ in 0..other_pages { tab.back() }
  wait(1s)
}

test "coming back to the lock-in in a lower window doesn't give away the result" {
  set_time_limit(120s)
  (width, height, later_width, later_height) = each((390, 844, 844, 390), (1280, 900, 1280, 600))
  tab = open_at(width, height)
  skip_to(tab, :dawn)
  always(
    () => words(tab, ".clock") is "" | "17:00" | "06:00",
    () => leave_and_come_back(tab, later_width, later_height),
  )

  expect words(tab, ".clock, .latest h3 span") == "06:00 | Dawn, and your larder is BARE!"
  expect tab.count(css("#booth tr"), showing: "+ ?") == 4
}

test "coming back to the last flight in a taller window keeps it, and a link starts afresh" {
  set_time_limit(120s)
  tab = open_at(844, 390)
  skip_to(tab, :middle_leg)
  leave_and_come_back(tab, 390, 844)
  expect words(tab, ".clock, .chapter") == "19:30 | Second night"

  tab.visit("/?other=0")
  tab.visit(the_game)
  wait(1s)
  expect words(tab, ".clock") == "17:00"
}

data Visit { address: Text, beat: Int, shown: Text }

fn beat_shown(tab: BrowserTab) -> Int { tab.value("Time").to_int() else panic("not a number") }

fn scroll_anywhere(tab: BrowserTab, edit rng: Rng) -> Visit {
  skip_to(tab, any_beat(edit rng))
  turn_wheel(tab, F64(rng.below(900) - 300))
  Visit { address: tab.address(), beat: beat_shown(tab), shown: moment_shown(tab) }
}

fn expect_return(tab: BrowserTab, visit: Visit, step: fn()) {
  always(
    () => tab.address() != visit.address or tab.count("Time") == 0 or beat_shown(tab) <= visit.beat,
    () => {
      step()
      wait(1s)
    },
  )

  expect tab.address() == visit.address and moment_shown(tab) == visit.shown
}

test "Back, Forward and a reload each return to the moment that was left there, at any size" {
  set_time_limit(240s)
  tab = open_blank_tab()
  tab.set_frame_rate(10)
  var rng = random.new(1), visits = List<Visit>()
  for heat in 0..=other_pages + 1 {
    tab.visit(if heat % 3 == 0 { "/?lily=real&season=5-{heat}" } else { "/?heat={heat}" })
    expect words(tab, ".clock") == "17:00"
    tab.resize(any_length(edit rng), any_length(edit rng))

    // Choosing a heat changes the address, and must keep the place in the history.
    if heat % 2 == 0 { tab.type("Heat", "{heat + 1}") }
    visits.push(scroll_anywhere(tab, edit rng))
  }

  for index in reverse 0..visits.size - 1 {
    tab.resize(any_length(edit rng), any_length(edit rng))
    expect_return(tab, visits[index], () => tab.back())
    visits[index] = scroll_anywhere(tab, edit rng)
  }

  for visit in visits[1..] {
    tab.resize(any_length(edit rng), any_length(edit rng))
    expect_return(tab, visit, () => tab.forward())
    expect_return(tab, visit, () => tab.reload())
  }
}

test "two visits to one address each keep their own moment, and a new tab starts afresh" {
  set_time_limit(120s)
  tab = open_at(1280, 800)
  skip_to(tab, :dawn)
  tab.visit("/?other=0")
  tab.visit(the_game)
  skip_to(tab, :full_time)
  tab.back()
  tab.back()
  tab.reload()
  wait(1s)
  expect words(tab, ".clock") == "06:00"
  expect words(open_at(1280, 800), ".clock") == "17:00"
}

test "a reload keeps the place in the match report" {
  set_time_limit(120s)
  tab = open_at(844, 390)
  skip_to(tab, :full_time)
  turn_wheel(tab, 5000.0)
  top = scrolled(tab)
  tab.reload()
  wait(1s)
  expect scrolled(tab) == top

  leave_and_come_back(tab, 390, 844)
  expect words(tab, ".clock") == "20:30" and is_in_view(tab, ".verdict", 844)
}

test "Play has stopped for someone who comes back" {
  set_time_limit(120s)
  tab = open_at(1280, 800)
  tab.set_frame_rate(4)
  skip_to(tab, :dawn)
  tab.click("Play")
  tab.visit("/?other=0")
  tab.back()
  wait(10s)
  expect words(tab, ".clock") == "06:00" and tab.is_visible("Play")
}

test "if the moment couldn't be kept, coming back shows the opening screen and no older moment" {
  set_time_limit(120s)
  tab = open_at(1280, 800)
  skip_to(tab, :full_time)
  tab.set_storage_full(true)
  skip_to(tab, :dawn)
  tab.reload()
  wait(1s)
  expect words(tab, ".clock") == "17:00" and scrolled(tab) == 0.0
}

test "once the tab's storage has been cleared, a reload shows the opening screen" {
  set_time_limit(120s)
  tab = open_at(1280, 800)
  skip_to(tab, :dawn)
  for key in tab.stored_keys(:tab) { tab.store(:tab, key, none) }
  tab.reload()
  wait(1s)
  expect words(tab, ".clock") == "17:00" and scrolled(tab) == 0.0 and tab.address() == the_game
}

// A tab may be left open while the site is updated, so this is the form that notes have to keep.
test "a note that an earlier version of the page left still brings someone back" {
  set_time_limit(120s)
  tab = open_at(1280, 800)
  skip_to(tab, :supper)
  note = `{"track":{"window_width":390,"window_height":844,"scrolled":7288,"start":177.5,`
    + `"first_beat":490.75,"later_beat":599.47},"position":12.15}`
  for key in tab.stored_keys(:tab) { tab.store(:tab, key, note) }
  tab.reload()
  wait(1s)
  expect words(tab, ".clock") == "06:00"
}

test "a link to the match report opens there, and the button that goes there leaves the address" {
  set_time_limit(120s)
  linked = open_at(1280, 800, "{the_game}#report")
  wait(1s)
  expect words(linked, ".clock, .verdict") == "20:30 | Real Victoria win!"
  expect is_in_view(linked, ".verdict", 800)

  tab = open_at(1280, 800)
  skip_to(tab, :full_time)
  tab.click("Read the match report")
  wait(1s)
  expect is_in_view(tab, ".verdict", 800) and tab.address() == the_game
}
