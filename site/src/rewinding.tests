import test_tabs { BoundingBox, BrowserTab, browser_only, css, open_tab }
import ./rules/game { Pick }
import ./rules/pond { Pond, Team }
import ./viewer { turn_wheel, words }

with test_tabs

data Sight { tiles: List<BoundingBox>, words: Text }

fn look_at(tab: BrowserTab) -> Sight {
  Sight {
    tiles: tab.bounding_boxes(css(".gold")),
    words: words(tab, ".clock, .count, .account, td, .latest"),
  }
}

// In pixels from the top, in the tests' usual window.
const full_time = 12_200

// Scrolls to full time, and back through the same stops. Each game has its own, so that between
// them they catch the tiles in the air in every beat.
fn expect_round_trip(tab: BrowserTab, pick: Pick) {
  tab.click(pick.team.title)
  tab.type("Heat", "{pick.heat}")
  expect tab.address() == "/?pond={pick.pond.name}&lily={pick.team.name}&heat={pick.heat}"

  first = 900 + 88 * (5 * Int(pick.pond) + Int(pick.team)) + 8 * pick.heat
  stops = [0] + List.filled_by(5, stop => first + 2200 * stop) + [full_time]
  var seen = List<Sight>()
  for stop in 1..stops.size {
    seen.push(look_at(tab))
    turn_wheel(tab, F64(stops[stop] - stops[stop - 1]))
  }

  expect words(tab, ".account") == "300 gold tiles = 300 charted"
  for stop, sight in reverse seen {
    turn_wheel(tab, F64(stops[stop] - stops[stop + 1]))
    expect sight.tiles.size == 300 and look_at(tab) == sight
  }
}

fn open_pond(venue: Pond) -> BrowserTab {
  tab = open_tab("/?pond={venue.name}")
  tab.set_frame_rate(10)
  tab
}

test "scrolling back returns every tile and every word, for each lily on each pond" {
  set_time_limit(300s)
  venue = Pond.all[each(0..Pond.all.size)]
  tab = open_pond(venue)
  for team in Team.all {
    // Each heat comes up at least twice.
    expect_round_trip(tab, Pick { pond: venue, team, heat: (5 * Int(venue) + Int(team)) * 4 % 11 })
  }
}

// This takes many minutes, so it's left to `stet test --browser`.
test "scrolling back returns every tile and every word, in all 275 games" {
  browser_only()
  set_time_limit(10m)
  (venue, team) = (Pond.all[each(0..Pond.all.size)], Team.all[each(0..Team.all.size)])
  tab = open_pond(venue)
  for heat in 0..=10 { expect_round_trip(tab, Pick { pond: venue, team, heat }) }
}
