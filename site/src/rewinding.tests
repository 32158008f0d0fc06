import test_tabs { BoundingBox, BrowserTab, browser_only, css, open_tab }
import ./rules/game { Pick }
import ./rules/pond { Pond, Team }
import ./viewer { address_of, turn_wheel, words }

with test_tabs

data Sight { tiles: List<BoundingBox>, words: Text }

fn look_at(tab: BrowserTab) -> Sight {
  Sight {
    tiles: tab.bounding_boxes(css(".gold")),
    words: words(tab, ".clock, .count, .account, td, .latest"),
  }
}

// In pixels from the top, in the tests' usual window.
const full_time = 12_200

// Scrolls to full time, and back through the same stops. Each game has its own, so that between
// them they catch the tiles in the air in every beat.
fn expect_round_trip(tab: BrowserTab, pick: Pick) {
  tab.click(pick.team.title)
  tab.type("Heat", "{pick.heat}")
  expect tab.address() == address_of(pick)

  scroll_there_and_back(tab, 900 + 88 * (5 * Int(pick.pond) + Int(pick.team)) + 8 * pick.heat, 300)
}

fn scroll_there_and_back(tab: BrowserTab, first: Int, tile_count: Int) {
  stops = [0] + List.filled_by(5, stop => first + 2200 * stop) + [full_time]
  var seen = List<Sight>()
  for stop in 1..stops.size {
    seen.push(look_at(tab))
    turn_wheel(tab, F64(stops[stop] - stops[stop - 1]))
  }

  expect words(tab, ".account") == "{tile_count} gold tiles = {tile_count} charted"
  for stop, sight in reverse seen {
    turn_wheel(tab, F64(stops[stop] - stops[stop + 1]))
    expect sight.tiles.size == tile_count and look_at(tab) == sight
  }
}

test "scrolling backward returns every tile to its place, even in mid-air" {
  set_time_limit(120s)
  tab = open_tab("/")
  var seen = List<List<BoundingBox>>()
  for _ in 0..14 {
    seen.push(tab.bounding_boxes(css(".gold")))
    turn_wheel(tab, 830.0)
  }

  for step, places in reverse seen {
    // The first step is only the sunset, which moves no gold.
    expect places.size == 300 and (places == tab.bounding_boxes(css(".gold"))) == (step == 0)
    turn_wheel(tab, -830.0)
    expect places == tab.bounding_boxes(css(".gold"))
  }
}

test "scrolling back returns every tile and every word, for each lily on each pond" {
  set_time_limit(300s)
  venue = Pond.all[each(0..Pond.all.size)]
  tab = open_tab("/?pond={venue.name}")
  tab.set_frame_rate(10)
  for team in Team.all {
    // Each heat comes up at least twice.
    expect_round_trip(tab, Pick { pond: venue, team, heat: (5 * Int(venue) + Int(team)) * 4 % 11 })
  }
}

test "scrolling back returns every tile and every word, in each round of a season" {
  set_time_limit(300s)
  for round, (address, tile_count) in [
    ("/?lily=real&season=5", 300), ("/?lily=real&season=5-8", 308),
    ("/?lily=inter&season=0-0-9", 312), ("/?lily=inter&season=0-0-0-0", 312),
    ("/?lily=real&season=5-8-2-9-4", 308),
  ] {
    tab = open_tab(address)
    tab.set_frame_rate(10)
    scroll_there_and_back(tab, 1000 + 410 * round, tile_count)
    tab.close()
  }
}

// This takes many minutes, so it's left to `stet test --browser`.
test "scrolling back returns every tile and every word, in all 275 games" {
  browser_only()
  set_time_limit(10m)
  (venue, team) = (Pond.all[each(0..Pond.all.size)], Team.all[each(0..Team.all.size)])
  tab = open_tab("/?pond={venue.name}")
  tab.set_frame_rate(10)
  for heat in 0..=10 { expect_round_trip(tab, Pick { pond: venue, team, heat }) }
}
