import test_tabs { BrowserTab, css, open_tab }
import ../rules/pond { Team }
import ../viewer { skip_to }

with test_tabs

test "the flowers open white, shut with only the player's in view, and reopen pink" {
  tab = open_tab("/")
  expect tab.count(css(".bloom-bud")) == 5
  skip_to(tab, :first_wave)
  expect tab.count(css(".bloom-white")) == 5
  open_width = tab.bounding_box(css(".team-inter .petals")).width

  skip_to(tab, :lock)
  expect tab.bounding_box(css(".team-inter .petals")).width < 0.8 * open_width
  expect tab.count(css(".mystery")) == 4 and tab.count(css(".team-real .cutaway")) == 1

  skip_to(tab, :reopening)
  expect tab.count(css(".bloom-pink")) == 5 and tab.count(css(".mystery, .cutaway")) == 0
}

fn per_team(tab: BrowserTab, selector: Str) -> List<Int> {
  Team.all.map(team => tab.count(css(".team-{team.name}{selector}")))
}

test "the beetles that are drawn are the game's, and a shut rival shows none" {
  tab = open_tab("/")
  skip_to(tab, :third_wave)
  expect per_team(tab, " .beetle") == [4, 9, 5, 7, 2]
  skip_to(tab, :midnight)
  expect per_team(tab, " .beetle") == [0, 0, 10, 0, 0] and tab.count(css(".dusted")) == 0
  skip_to(tab, :reopening)
  expect per_team(tab, ".dusted .beetle") == [7, 17, 10, 15, 6]
  skip_to(tab, :full_time)
  expect per_team(tab, " .scored") == [7, 1, 10, 5, 6]
  expect per_team(tab, " .ditched") == [0, 16, 0, 10, 0]
}
