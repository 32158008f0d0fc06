import test_tabs { BrowserTab, css, open_blank_tab, wait }
import ./viewer { scrolled, skip_to, turn_wheel, words }

with test_tabs

const the_game = "/?pond=mirror&lily=real&heat=5"

fn open_phone(address: Str) -> BrowserTab {
  tab = open_blank_tab()
  tab.add_touch_screen()
  tab.resize(390, 844)
  tab.visit(address)
  tab
}

fn show_heat_slider(tab: BrowserTab) {
  skip_to(tab, :afternoon)
  turn_wheel(tab, tab.bounding_box("Heat").y - 700.0)
}

// A finger lands `x` pixels from a slider's left end, goes so far across and down, and lifts.
fn touch(tab: BrowserTab, slider: Str, x: F64, across: F64 = 0.0, down: F64 = 0.0) {
  y = tab.bounding_box(slider).height / 2.0
  tab.finger_down(slider, x, y)
  if across != 0.0 or down != 0.0 { tab.finger_move(slider, x + across, y + down) }
  tab.finger_up()
  wait(100ms)
}

test "a swipe up from the heat slider only scrolls, and a drag or a tap sets it" {
  set_time_limit(120s)
  address = each(the_game, "/?lily=real&season=5-8")
  tab = open_phone(address)
  show_heat_slider(tab)
  (heat, width, top) = (tab.value("Heat"), tab.bounding_box("Heat").width, scrolled(tab))
  always(
    () => tab.address() == address and tab.value("Heat") == heat,
    () => touch(tab, "Heat", width - 35.0, down: -300.0),
  )
  expect scrolled(tab) > top + 250.0

  show_heat_slider(tab)
  touch(tab, "Heat", width / 2.0, across: width / 2.0)
  expect words(tab, "output") == "10" and tab.value("Heat") == "10"
  touch(tab, "Heat", 2.0)
  expect words(tab, "output") == "0" and tab.value("Heat") == "0"
}

test "a swipe down from the end of the time slider only scrolls back, and a tap goes on" {
  set_time_limit(120s)
  tab = open_phone(the_game)
  skip_to(tab, :midnight)
  end = tab.bounding_box("Time").width - 2.0
  always(
    () => tab.value("Time") is "8" | "9" and words(tab, ".chapter") == "The lock-in",
    () => touch(tab, "Time", end, down: 200.0),
  )
  expect words(tab, ".clock").starts_with("23:") and tab.value("Time") == "8"

  touch(tab, "Time", end)
  expect words(tab, ".latest h3 span") == "Full time" and tab.value("Time") == "21"
}
