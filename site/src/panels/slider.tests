import random { Rng }
import test_tabs { BrowserTab, css, wait }
import ../viewer { drawn_cases, open_at, scrolled, skip_to, the_game, touch, turn_wheel, words }

with test_tabs

fn show_heat_slider(tab: BrowserTab) {
  skip_to(tab, :afternoon)
  turn_wheel(tab, tab.bounding_box("Heat").y - 700.0)
}

test "a swipe up from the heat slider only scrolls, and a drag or a tap sets it" {
  set_time_limit(120s)
  address = each(the_game, "/?lily=real&season=5-8")
  tab = open_at(390, 844, address, has_touch: true)
  show_heat_slider(tab)
  (heat, width, top) = (tab.value("Heat"), tab.bounding_box("Heat").width, scrolled(tab))
  always(
    () => tab.address() == address and tab.value("Heat") == heat,
    () => touch(tab, "Heat", width - 35.0, down: -300.0),
  )
  expect scrolled(tab) > top + 250.0

  show_heat_slider(tab)
  touch(tab, "Heat", width / 2.0, across: width / 2.0)
  expect words(tab, "output") == "10" and tab.value("Heat") == "10"
  touch(tab, "Heat", 2.0)
  expect words(tab, "output") == "0" and tab.value("Heat") == "0"
}

test "a swipe down from the end of the time slider only scrolls back, and a tap goes on" {
  set_time_limit(120s)
  tab = open_at(390, 844, has_touch: true)
  skip_to(tab, :midnight)
  end = tab.bounding_box("Time").width - 2.0
  always(
    () => tab.value("Time") is "8" | "9" and words(tab, ".chapter") == "The lock-in",
    () => touch(tab, "Time", end, down: 200.0),
  )
  expect words(tab, ".clock").starts_with("23:") and tab.value("Time") == "8"

  touch(tab, "Time", end)
  expect words(tab, ".latest h3 span") == "Full time" and tab.value("Time") == "21"
}

test "a short touch that goes as far up as sideways is a swipe, and a shorter one is a tap" {
  set_time_limit(120s)
  tab = open_at(390, 844, has_touch: true)
  show_heat_slider(tab)
  touch(tab, "Heat", 30.0, across: 9.0, down: -9.0)
  expect tab.value("Heat") == "5" and tab.address() == the_game
  touch(tab, "Heat", 30.0, down: -5.0)
  expect tab.value("Heat") == "1" and words(tab, "output") == "1"
}

test "the heat slider takes keys again after a swipe from it has run on into the night" {
  set_time_limit(120s)
  tab = open_at(390, 844, has_touch: true)
  show_heat_slider(tab)
  touch(tab, "Heat", 20.0, down: -690.0)
  expect tab.value("Time") == "1"
  show_heat_slider(tab)
  tab.press_in("Heat", "right")
  expect words(tab, "output") == "6"
}

fn any_x(edit rng: Rng, width: F64) -> F64 { (2.0 + rng.float() * (width - 4.0)).floor() }

// A move of this length, in either direction that stays on a screen of this size.
fn either_way(edit rng: Rng, from: F64, length: F64, size: F64) -> F64 {
  ways = [length, -length].filter(way => 0.0 < from + way < size)
  ways[rng.below(ways.size)]
}

// Every slider on the page is in sight at once.
fn sliders(tab: BrowserTab) -> List<Text> {
  expect tab.count(css("[type=range]")) == 2
  ["Heat", "Time"]
}

test "a touch that sets off up or down moves no slider, wherever it starts or goes next" {
  set_time_limit(180s)
  tab = open_at(390, 844, has_touch: true)
  var rng = random.new(1)
  for slider in sliders(tab) {
    for _ in 0..drawn_cases {
      show_heat_slider(tab)
      (box, top) = (tab.bounding_box(slider), scrolled(tab))
      (x, y) = (any_x(edit rng, box.width), 2.0 + rng.float() * (box.height - 4.0))
      length = [11.0, 14.0, 30.0, 150.0][rng.below(4)]
      down = either_way(edit rng, box.y + y, length, 844.0)
      across = either_way(edit rng, box.x + x, length * 0.95 * rng.float(), 390.0)
      turn = either_way(edit rng, box.x + x + across, 100.0 * rng.float(), 390.0)
      always(
        () => tab.address() == the_game and tab.value("Heat") == "5" and tab.value("Time") == "0",
        () => {
          tab.finger_down(slider, x, y)
          wait(Duration.from_ms(rng.below(400)))
          tab.finger_move(slider, x + across, y + down)
          tab.finger_move(slider, x + across + turn, y + down + box.y - tab.bounding_box(slider).y)
          if rng.below(4) == 0 { tab.cancel_touch() } else { tab.finger_up() }
          wait(100ms)
        },
      )

      // The browser doesn't scroll for the shortest.
      if length >= 30.0 { expect (scrolled(tab) - top) * down < 0.0 }
    }
  }
}

test "a tap or a sideways drag sets each slider just as the mouse does, after a swipe too" {
  set_time_limit(180s)
  tab = open_at(390, 844, has_touch: true)
  var rng = random.new(2)
  for slider in sliders(tab) {
    for _ in 0..drawn_cases {
      show_heat_slider(tab)
      tab.type("Heat", "5")
      touch(tab, slider, 20.0, down: 30.0)
      box = tab.bounding_box(slider)
      (x, other_x) = (any_x(edit rng, box.width), any_x(edit rng, box.width))
      is_tap = rng.below(3) == 0 or (other_x - x).abs() < 20.0
      across = if is_tap { 0.0 } else { other_x - x }
      down = rng.float() * if is_tap { 8.0 } else { min(across.abs() * 0.8, 100.0) }
      touch(tab, slider, x, across: across, down: down)
      by_finger = (tab.value(slider), words(tab, "output, .clock"))

      show_heat_slider(tab)
      tab.type("Heat", "5")
      tab.point_at(slider, box.width / 4.0, box.height / 2.0)
      tab.pointer_down()
      tab.point_at(slider, x + across, box.height / 2.0)
      tab.pointer_up()
      wait(100ms)
      expect by_finger == (tab.value(slider), words(tab, "output, .clock"))
    }
  }
}
