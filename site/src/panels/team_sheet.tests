import test_tabs { css, open_tab, wait }
import ../viewer { skip_to, turn_wheel, words }

with test_tabs

test "the sheet spells out the pick, which outlasts a reload" {
  set_time_limit(120s)
  tab = open_tab("/")
  expect words(tab, ".comfort") == "28°C inside, so nobody shivers."
  tab.click("Cold Snap Reach")
  tab.click("Padfield Wednesday")
  tab.type("Heat", "6")
  wait(1s)
  tab.reload()
  expect words(tab, ".sheet dd") == "33 | 18°C | ×3 | 2–4 tiles"
  expect words(tab, ".team-heat") == "heat 3 | heat 10 | heat 5 | heat 9 | heat 6"
  expect words(tab, ".budget span") == "24 tiles for warmth and scent | 36 for food"
  expect words(tab, ".comfort") == "24°C inside, so each guest shivers off up to 2 tiles."
  expect tab.count(css(".team-padfield .kindling")) == 24

  skip_to(tab, :full_time)
  expect words(tab, ".chart-shivered .count") == "9 | 0 | 15 | 0 | 14"
  expect words(tab, ".latest .jacana span")
    == "Sporting and Padfield share Cold Snap Reach, on 5 points!"
}

test "a damaged link falls back to the usual pick" {
  set_time_limit(120s)
  tab = open_tab("/?pond=sea&lily=&heat=11")
  expect tab.is_checked("Mirror Lagoon") and tab.is_checked("Real Victoria")
  expect tab.value("Heat") == "5"
}

test "going back to change the heat replays the whole night" {
  set_time_limit(120s)
  tab = open_tab("/")
  skip_to(tab, :supper)
  expect tab.count(css(".beetle")) == 10
  skip_to(tab, :afternoon)
  tab.type("Heat", "8")
  skip_to(tab, :supper)
  expect tab.count(css(".beetle")) == 13
  expect words(tab, ".latest .jacana span").ends_with("13 beetles sitting down to 28 tiles!")
}

test "on a phone, choosing doesn't move the page or start the game" {
  set_time_limit(120s)
  tab = open_tab("/")
  tab.resize(390, 760)
  tab.click("Dynamo Furnace")
  before = tab.bounding_box(css(".sheet"))
  tab.click("Inter Nymphaea")
  expect tab.bounding_box(css(".sheet")) == before and tab.value("Time") == "0"
  expect not tab.overflows_horizontally(css("html"))
}

test "the button scrolls into dusk" {
  set_time_limit(120s)
  tab = open_tab("/")
  tab.set_frame_rate(4)
  tab.click("Scroll into dusk")
  wait(7s)
  expect words(tab, ".clock") == "18:00"
}

test "the down arrow doesn't change the heat in the middle of the night" {
  set_time_limit(120s)
  tab = open_tab("/")
  tab.press_in("Heat", "right")
  turn_wheel(tab, 6000.0)
  tab.press("down")
  wait(1s)
  expect tab.address() == "/?pond=mirror&lily=real&heat=6"
}

test "Tab from the time slider doesn't throw the night away" {
  set_time_limit(120s)
  tab = open_tab("/")
  skip_to(tab, :dawn)
  tab.press_in("Time", "tab")
  wait(1s)
  expect words(tab, ".clock") == "06:00"
}
