import test_tabs { BrowserTab, css, open_tab }
import ../rules/pond { Team }
import ../viewer { skip_to, words }

with test_tabs

test "the flowers open white, shut with only the player's in view, and reopen pink" {
  set_time_limit(120s)
  tab = open_tab("/")
  expect tab.count(css(".bloom-bud")) == 5
  skip_to(tab, :first_wave)
  expect tab.count(css(".bloom-white")) == 5
  open_width = tab.bounding_box(css(".team-inter .petals")).width

  skip_to(tab, :lock)
  expect tab.bounding_box(css(".team-inter .petals")).width < 0.8 * open_width
  expect tab.count(css(".mystery")) == 4 and tab.count(css(".team-real .cutaway")) == 1

  skip_to(tab, :reopening)
  expect tab.count(css(".bloom-pink")) == 5 and tab.count(css(".mystery, .cutaway")) == 0
}

fn per_team(tab: BrowserTab, selector: Str) -> List<Int> {
  Team.all.map(team => tab.count(css(".team-{team.name}{selector}")))
}

test "the beetles that are drawn are the game's, and a shut rival shows none" {
  set_time_limit(120s)
  tab = open_tab("/")
  skip_to(tab, :third_wave)
  expect per_team(tab, " .beetle") == [4, 9, 5, 7, 2]
  skip_to(tab, :midnight)
  expect per_team(tab, " .beetle") == [0, 0, 10, 0, 0] and tab.count(css(".dusted")) == 0
  skip_to(tab, :reopening)
  expect per_team(tab, ".dusted .beetle") == [7, 17, 10, 15, 6]
  skip_to(tab, :full_time)
  expect per_team(tab, " .scored") == [7, 1, 10, 5, 6]
  expect per_team(tab, " .ditched") == [0, 16, 0, 10, 0]
}

test "a rival's counted beetles stay in sight through the rush, until its petals shut" {
  set_time_limit(120s)
  tab = open_tab("/")
  skip_to(tab, :rush)
  expect per_team(tab, " .beetle") == [4, 9, 10, 7, 2]
  skip_to(tab, :lock)
  expect per_team(tab, " .beetle") == [0, 0, 10, 0, 0]
  skip_to(tab, :reopening)
  expect per_team(tab, " .beetle") == [7, 17, 10, 15, 6]

  tab.visit("/?pond=carnival&lily=padfield&heat=10")
  skip_to(tab, :rush)
  expect per_team(tab, " .beetle") == [5, 7, 5, 6, 18]
}

test "the charts and the account say where the gold has gone" {
  set_time_limit(120s)
  tab = open_tab("/")
  expect words(tab, ".account") == "300 gold tiles = 300 in halos"
  expect per_team(tab, " .kindling") == [0, 0, 20, 0, 0]

  skip_to(tab, :chill)
  expect words(tab, ".account")
    == "300 gold tiles = 10 in halos + 144 with shut rivals + 30 eaten + 116 charted"
  expect words(tab, ".chart-burned .count") == "16 | 40 | 20 | 32 | 8"
  expect words(tab, ".chart-shivered .count") == "? | ? | 0 | ? | ?"

  skip_to(tab, :full_time)
  expect words(tab, ".chart-shivered .count") == "0 | 0 | 0 | 0 | 6"
  expect words(tab, ".chart-flown .count") == "20 | 20 | 29 | 28 | 18"
  expect words(tab, ".chart-left_over .count") == "24 | 0 | 11 | 0 | 28"
}

test "each stack is made of as many of its team's tiles as its label says" {
  set_time_limit(120s)
  tab = open_tab("/")
  skip_to(tab, :full_time)
  labels = tab.texts(css(".count"))
  tiles = Team.all.map(team => tab.bounding_boxes(css(".team-{team.name} .gold")))
  for stack, plinth in tab.bounding_boxes(css(".plinth")) {
    above =
      tiles[stack % 5].count(tile => plinth.x < tile.x + tile.width / 2.0 < plinth.x + plinth.width)
    expect "{above}" == labels[stack]
  }

  expect labels.size == 20
}

test "the scent, the captions and the laurels follow the game" {
  set_time_limit(120s)
  tab = open_tab("/?heat=7")
  skip_to(tab, :rush)
  expect per_team(tab, " .wisp") == [4, 10, 7, 8, 2] and words(tab, ".caption text") == ""
  skip_to(tab, :chill)
  expect words(tab, ".caption text") == "27°C | 33°C | 30°C | 31°C | 25°C"
  skip_to(tab, :reopening)
  expect words(tab, ".caption text")
    == "7 beetles | 16 beetles | 12 beetles | 14 beetles | 6 beetles"
  expect tab.count(css(".laurels, .wisp")) == 0
  skip_to(tab, :full_time)
  expect words(tab, ".caption text") == "7 points | 2 points | 7 points | 5 points | 6 points"
  expect per_team(tab, ".laurels") == [1, 0, 1, 0, 0]
}

test "the heron comes for its clue, and then goes" {
  set_time_limit(120s)
  tab = open_tab("/")
  skip_to(tab, :siesta)
  expect tab.count(css(".heron")) == 1
  skip_to(tab, :pollen)
  expect tab.count(css(".heron")) == 0
}

test "the fresh flowers are open in time for the last flight" {
  set_time_limit(120s)
  tab = open_tab("/")
  skip_to(tab, :chill)
  buds = tab.bounding_boxes(css(".fresh"))
  skip_to(tab, :take_off)
  flowers = tab.bounding_boxes(css(".fresh"))
  for leg in 0..3 { expect flowers[leg].width > 1.4 * buds[leg].width }
}

test "all 66 of a lily's tiles fit in the Left over chart, with the banked ones marked" {
  set_time_limit(120s)
  tab = open_tab("/?lily=inter&season=0-0-0-0")
  skip_to(tab, :full_time)
  expect words(tab, ".venue, .account") == "Whisper Creek | 312 gold tiles = 312 charted"
  expect per_team(tab, " .beetle")[0] == 0 and per_team(tab, " .banked")[0] == 6

  (wall, plinth) =
    (tab.bounding_box(css(".wall")), tab.bounding_boxes(css(".chart-left_over .plinth"))[0])
  stacked = tab.bounding_boxes(css(".team-inter .gold")).count(tile => {
    wall.y < tile.y < plinth.y and plinth.x < tile.x + tile.width / 2.0 < plinth.x + plinth.width
  })

  expect stacked == 66 and words(tab, ".banked-key") == "■ banked"

  skip_to(tab, :far_leg)
  expect tab.count(css(".banked, .banked-key")) == 0
}

test "nothing is marked as banked on a single night, or in the last round" {
  set_time_limit(120s)
  tab = open_tab(each("/?pond=mirror&lily=real&heat=8", "/?lily=real&season=5-8-2-9-4"))
  skip_to(tab, :full_time)
  expect words(tab, ".clock") == "20:30" and tab.count(css(".banked, .banked-key")) == 0
}
