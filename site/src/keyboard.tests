import random
import test_tabs { BrowserTab, css, open_tab, wait }
import ./rules/beat { Beat }
import ./viewer { press, scrolled, scrolling_keys, skip_to, the_game, turn_wheel, words }

with test_tabs

test "the down arrow doesn't change the heat in the middle of the night" {
  set_time_limit(120s)
  tab = open_tab("/")
  tab.press_in("Heat", "right")
  turn_wheel(tab, 6000.0)
  tab.press("down")
  wait(1s)
  expect tab.address() == "/?pond=mirror&lily=real&heat=6"
}

test "once the night has begun, no key changes the pick, wherever the focus was left" {
  set_time_limit(180s)
  tab = open_tab("/")
  tab.set_frame_rate(10)
  var rng = random.new(1)
  for control in ["Mirror Lagoon", "Real Victoria", "Heat", "Scroll into dusk"] {
    for key in scrolling_keys + ["left", "right"] {
      skip_to(tab, :afternoon)
      tab.focus(control)
      turn_wheel(tab, F64(900 + rng.below(12_000)))
      press(tab, key)
      expect tab.address() == "/"
    }
  }
}

test "in a season's night, no key leaves the season or changes the pick" {
  set_time_limit(180s)
  tab = open_tab("/?lily=real&season=5")
  tab.set_frame_rate(10)
  for control in ["Leave the season", "Real Victoria", "Heat"] {
    for key in ["enter", "space", "down", "right"] {
      skip_to(tab, :afternoon)
      tab.focus(control)
      turn_wheel(tab, 3000.0)
      press(tab, key)
      expect tab.address() == "/?lily=real&season=5"
    }
  }
}

test "Tab from the time slider doesn't throw the night away" {
  set_time_limit(120s)
  tab = open_tab("/")
  skip_to(tab, :dawn)
  tab.press_in("Time", "tab")
  wait(1s)
  expect words(tab, ".clock") == "06:00"
}

test "at any beat of the night, Tab goes round the page and back without leaving that beat" {
  set_time_limit(180s)
  (width, height) = each((1280, 800), (390, 844))
  tab = open_tab("/")
  tab.resize(width, height)
  tab.set_frame_rate(10)
  for moment in Beat.all[1..] {
    skip_to(tab, moment)
    stops = tab.count(css("button, [tabindex]"))
    for key in List.filled(stops, "tab") + List.filled(stops, "shift+tab") {
      press(tab, key)
      expect tab.value("Time") == "{Int(moment)}"
    }
  }
}

test "the keyboard alone can reach the report, replay a heat and change it" {
  set_time_limit(120s)
  tab = open_tab("/")
  for key in ["tab", "tab", "end", "tab", "tab"] { press(tab, key) }
  expect tab.is_focused("Heat 0: 2 points from 3 beetles")
  for key in ["enter", "tab", "tab", "tab", "right"] { press(tab, key) }
  expect words(tab, ".clock") == "17:00" and tab.value("Heat") == "1"
}

// Turns the wheel until a control has only just gone off the top of the window.
fn scroll_past(tab: BrowserTab, control: Str) {
  box = tab.bounding_box(control)
  turn_wheel(tab, box.y + box.height + 1.0)
  expect words(tab, ".clock").starts_with("17:")
}

fn expect_scrolling_on(tab: BrowserTab, address: Str) {
  for key in ["down", "down", "down", "end"] {
    top = scrolled(tab)
    press(tab, key)
    expect tab.address() == address and scrolled(tab) > top
  }
}

test "before 18:00, Down and End scroll on from a heat slider that's out of sight" {
  set_time_limit(120s)
  tab = open_tab(the_game)
  box = tab.bounding_box("Heat")
  tab.point_at("Heat", box.width * 0.7, box.height / 2.0)
  tab.pointer_down()
  tab.pointer_up()
  press(tab, "down")
  expect tab.value("Heat") == "6"
  scroll_past(tab, "Heat")
  expect_scrolling_on(tab, "/?pond=mirror&lily=real&heat=6")
}

test "before 18:00, Down and End scroll on from a lily that's out of sight" {
  set_time_limit(120s)
  tab = open_tab(the_game)
  tab.click("Real Victoria")
  scroll_past(tab, each("Real Victoria", "Heat"))
  expect_scrolling_on(tab, the_game)
}

const acting_keys: List<Text> = scrolling_keys + ["left", "right", "enter"]

// How far the page moves for a key, once it has been put at `top`.
fn distance_for(tab: BrowserTab, key: Str, top: F64) -> F64 {
  turn_wheel(tab, top - scrolled(tab))
  press(tab, key)
  scrolled(tab) - top
}

// The control has to be out of sight with the page at `top`, and is given the focus at `from`.
fn expect_keys_pass_by(tab: BrowserTab, control: Str, from: F64, top: F64) {
  address = tab.address()
  for key in acting_keys {
    turn_wheel(tab, from - scrolled(tab))
    tab.focus(control)
    distance = distance_for(tab, key, top)
    expect tab.address() == address

    tab.click(css(".mosaic"))
    expect distance.is_near(distance_for(tab, key, top), 1.0)
  }
}

test "with a control of the opening screen out of sight, each key does what it does with no focus" {
  set_time_limit(240s)
  (width, height) = each((1280, 800), (390, 844))
  tab = open_tab("/?lily=real")
  tab.resize(width, height)
  tab.set_frame_rate(10)
  for control in ["Play a season", "Mirror Lagoon", "Real Victoria", "Heat"] {
    turn_wheel(tab, -scrolled(tab))
    (box, stage) = (tab.bounding_box(control), tab.bounding_box(css(".stage")))

    // On a phone it's still in the window, behind the picture.
    covered = if width < height { stage.height } else { 0.0 }
    expect_keys_pass_by(tab, control, 0.0, (box.y + box.height - covered).ceil())
  }
}

test "with a control below the window, each key does what it does with no focus" {
  set_time_limit(240s)
  tab = open_tab("/?lily=real")
  tab.resize(844, 390)
  tab.set_frame_rate(10)
  expect_keys_pass_by(tab, "Heat", 0.0, 0.0)

  skip_to(tab, :full_time)
  full_time = scrolled(tab)
  for control in ["Heat 0: 2 points from 3 beetles", "On to Cold Snap Reach"] {
    expect_keys_pass_by(tab, control, full_time, full_time)
  }
}

test "a control that's back in sight takes keys, unless one has scrolled past it" {
  set_time_limit(120s)
  tab = open_tab("/")
  tab.focus("Heat")
  scroll_past(tab, "Heat")
  turn_wheel(tab, -5000.0)
  press(tab, "down")
  expect tab.value("Heat") == "4"

  scroll_past(tab, "Heat")
  for _ in 0..25 { press(tab, "up") }
  expect scrolled(tab) == 0.0 and tab.value("Heat") == "4"
}
