import random
import test_tabs { BoundingBox, BrowserTab, css, open_tab, wait }
import ./commentary/script { call_at }
import ./rules/beat { Beat }
import ./rules/game { Game }
import ./rules/picks { every_pick }
import ./viewer { address_of, resize, skip_to, words }

with test_tabs

fn bottom(box: BoundingBox) -> F64 { box.y + box.height }

test "the page fits a small phone, a phone on its side and a laptop" {
  set_time_limit(120s)
  tab = open_tab("/?lily=sporting")
  for (width, height) in [(360, 640), (844, 390), (1280, 640)] {
    tab.resize(width, height)
    skip_to(tab, :afternoon)
    skip_to(tab, :siesta)
    expect not tab.overflows_horizontally(css("html"))
    expect tab.bounding_box(css(".scoreboard table")).width <= tab.bounding_box(css("#booth")).width
    for part in [".mosaic", ".account", ".scoreboard table", ".latest"] {
      box = tab.bounding_box(css(part))
      expect box.y >= 0.0 and box.y + box.height <= F64(height) and box.x + box.width <= F64(width)
    }
  }
}

test "the winner is called in full on a short phone, and in a square window" {
  set_time_limit(120s)
  (width, height) = each((375, 553), (800, 800))
  tab = open_tab("/")
  tab.resize(width, height)
  skip_to(tab, :full_time)
  wait(1s)
  expect bottom(tab.bounding_box(css(".latest .jacana"))) <= bottom(tab.bounding_box(css(".feed")))
}

// The smallest window that README.md promises, the tightest shapes, and some drawn ones. Each comes
// both ways up.
fn window_sizes(seed: Int, drawn: Int) -> List<(Int, Int)> {
  var rng = random.new(seed)
  var sizes: List<(Int, Int)> = [(320, 550), (550, 551), (640, 576), (1024, 1025)]
  for _ in 0..drawn { sizes.push((320 + rng.below(600), 550 + rng.below(600))) }

  sizes.flat_map(size => [size, (size.1, size.0)])
}

fn window(width: Int, height: Int) -> BoundingBox {
  BoundingBox { x: 0.0, y: 0.0, width: F64(width), height: F64(height) }
}

// The scroll bar stops at whole pixels, so an edge may be out by part of one.
fn holds(outer: BoundingBox, inner: BoundingBox) -> Bool {
  outer.x - 1.0 < inner.x
    and outer.y - 1.0 < inner.y
    and inner.x + inner.width < outer.x + outer.width + 1.0
    and bottom(inner) < bottom(outer) + 1.0
}

fn call_length(played: Game, moment: Beat) -> Int {
  said = call_at(played, moment)
  said.headline.size + said.jacana.size + said.caiman.size
}

test "at any size, the standings and the longest call of each beat are shown in full" {
  set_time_limit(1200s)
  lengths = every_pick().map(pick => {
    played = Game(pick)
    (pick, Beat.all.map(moment => call_length(played, moment)))
  })

  tab = open_tab("/")
  tab.set_frame_rate(10)
  tab.set_reduced_motion(true)
  for moment in Beat.all[1..] {
    (pick, _) = lengths.max_by(calls => calls.1[Int(moment)]) else panic("there's no game")
    tab.visit(address_of(pick))
    skip_to(tab, moment)
    for (width, height) in window_sizes(Int(moment), 2) {
      resize(tab, width, height)
      (booth, feed) = (tab.bounding_box(css("#booth")), tab.bounding_box(css(".feed")))
      expect holds(window(width, height), booth) and holds(booth, feed)
      expect holds(booth, tab.bounding_box(css(".scoreboard table")))
      expect holds(feed, tab.bounding_box(css(".latest")))
      expect_standings_fit(tab)
    }
  }
}

// This game has the longest name with its star, clues of three digits and a short ration.
test "all seven columns of the widest standings fit, at every beat" {
  set_time_limit(300s)
  tab = open_tab("/?pond=gale&lily=sporting&heat=10")
  tab.set_frame_rate(10)

  // The last is where the larger type has least room.
  for (width, height) in [(320, 550), (550, 320), (1296, 800)] {
    resize(tab, width, height)
    for moment in Beat.all[1..] {
      skip_to(tab, moment)
      expect_standings_fit(tab)
    }
  }
}

fn expect_standings_fit(tab: BrowserTab) {
  (booth, headings) =
    (tab.bounding_box(css("#booth")), tab.bounding_boxes(css(".scoreboard thead th")))
  expect headings.size == 7 and headings.all(heading => holds(booth, heading))
  expect not tab.overflows_horizontally(css("html, .scoreboard :is(div, th, td)"))
}

test "in the last flight, the plates leave the upper half of each pink flower in sight" {
  set_time_limit(180s)
  tab = open_tab("/?pond=gale&lily=real&heat=4")
  tab.set_frame_rate(10)
  tab.set_reduced_motion(true)
  for (width, height) in [(320, 550), (390, 800), (550, 320), (1280, 800)] {
    resize(tab, width, height)
    for moment in [Beat.near_leg, :middle_leg, :full_time, :far_leg] {
      skip_to(tab, moment)
      plates = tab.bounding_boxes(css(":is(.name-plate, .caption, .losses) rect"))
      flowers = tab.bounding_boxes(css(".bloom-pink .petals"))
      expect flowers.size == 5 and plates.size > 10
      for flower in flowers {
        upper_half = BoundingBox { ..flower, height: flower.height / 2.0 }
        expect not plates.any(plate => plate.overlaps(upper_half))
      }
    }

    // At 19:45, Dynamo's plates stand one above another, and the rest of the page is in view too.
    stack = [".team-dynamo .losses", ".team-dynamo .caption", ".team-dynamo .name-plate"]
    expect stack.map(plate => words(tab, plate)) == ["9 ditched", "3 points", "Dynamo"]
    boxes = stack.map(plate => tab.bounding_box(css("{plate} rect")))
    for at in 1..3 {
      expect bottom(boxes[at - 1]) < boxes[at].y + 0.1 * boxes[at].height
    }

    expect_standings_fit(tab)
    expect holds(window(width, height), tab.bounding_box(css(".scoreboard table")))
    expect holds(window(width, height), tab.bounding_box(css(".latest")))
  }
}

test "a small phone on its side still has a time slider" {
  set_time_limit(120s)
  tab = open_tab("/")
  resize(tab, 667, 375)
  expect tab.bounding_box("Time").width >= 44.0
  resize(tab, 568, 320)
  expect tab.bounding_box("Time").width >= 44.0 and not tab.overflows_horizontally(css("html"))
}

test "at any size, nothing runs off the side, and each control is wide enough for a finger" {
  set_time_limit(180s)
  tab = open_tab("/?pond=frost&lily=sporting")
  tab.set_frame_rate(10)
  for moment in [Beat.afternoon, :small_hours, :full_time] {
    skip_to(tab, moment)
    for (width, height) in window_sizes(Int(moment), 6) {
      resize(tab, width, height)
      expect not tab.overflows_horizontally(css("html, .transport, .story, .scoreboard div"))
      expect holds(window(width, height), tab.bounding_box(css(".screen")))

      // The report's columns are tall instead.
      for control in tab.bounding_boxes(css("input, button:not(.option)")) {
        expect control.width >= 44.0
      }
    }
  }
}

test "at any size, a season's opening screen and report fit, and the trophy is seen whole" {
  set_time_limit(300s)
  tab = open_tab(each("/?lily=sporting&season=4-8-5-6", "/?lily=padfield&season=4-8-5-6-5"))
  tab.set_frame_rate(10)
  for (width, height) in window_sizes(1, 2) {
    resize(tab, width, height)
    skip_to(tab, :afternoon)
    expect holds(window(width, height), tab.bounding_box("Leave the season"))
    skip_to(tab, :full_time)
    tab.click("Read the match report")
    wait(100ms)
    for part in ["html", ".story", ".season-board div", ".choice", ".report h2"] {
      expect not tab.overflows_horizontally(css(part))
    }

    for box in tab.bounding_boxes(css(".report > :first-child")) {
      expect holds(window(width, height), box)
    }
  }
}
