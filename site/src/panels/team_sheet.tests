import test_tabs { css, open_tab, wait }
import ../rules/beat { Beat }
import ../viewer { scrolled, season_rows, skip_to, turn_wheel, words }

with test_tabs

test "the sheet spells out the pick, which outlasts a reload" {
  set_time_limit(120s)
  tab = open_tab("/")
  expect words(tab, ".comfort") == "28°C inside, so nobody shivers."
  tab.click("Cold Snap Reach")
  tab.click("Padfield Wednesday")
  tab.type("Heat", "6")
  wait(1s)
  tab.reload()
  expect words(tab, ".sheet dd") == "33 | 18°C | ×3 | 2–4 tiles"
  expect words(tab, ".team-heat") == "heat 3 | heat 10 | heat 5 | heat 9 | heat 6"
  expect words(tab, ".budget span") == "24 tiles for warmth and scent | 36 for food"
  expect words(tab, ".comfort") == "24°C inside, so each guest shivers off up to 2 tiles."
  expect tab.count(css(".team-padfield .kindling")) == 24

  skip_to(tab, :full_time)
  expect words(tab, ".chart-shivered .count") == "9 | 0 | 15 | 0 | 14"
  expect words(tab, ".latest .jacana span")
    == "Sporting and Padfield share Cold Snap Reach, on 5 points!"
}

test "a damaged link falls back to the usual pick" {
  set_time_limit(120s)
  tab = open_tab("/?pond=sea&lily=&heat=11")
  expect tab.is_checked("Mirror Lagoon") and tab.is_checked("Real Victoria")
  expect tab.value("Heat") == "5"
}

test "a link whose season has no good heat is the single night that the rest of it names" {
  set_time_limit(120s)
  tab = open_tab("/?pond=frost&lily=inter&heat=8&season=x")
  expect tab.is_checked("Cold Snap Reach") and tab.is_checked("Inter Nymphaea")
  expect tab.value("Heat") == "8" and tab.is_visible("Play a season")
  skip_to(tab, :full_time)
  expect tab.count(css(".option")) == 11 and tab.count(css(".banked, .season-board")) == 0
}

test "going back to change the heat replays the whole night" {
  set_time_limit(120s)
  tab = open_tab("/")
  skip_to(tab, :supper)
  expect tab.count(css(".beetle")) == 10
  skip_to(tab, :afternoon)
  tab.type("Heat", "8")
  skip_to(tab, :supper)
  expect tab.count(css(".beetle")) == 13
  expect words(tab, ".latest .jacana span").ends_with("13 beetles sitting down to 28 tiles!")
}

test "on a phone, choosing doesn't move the page or start the game" {
  set_time_limit(120s)
  tab = open_tab("/")
  tab.resize(390, 760)
  tab.click("Dynamo Furnace")
  before = tab.bounding_box(css(".sheet"))
  tab.click("Inter Nymphaea")
  expect tab.bounding_box(css(".sheet")) == before and tab.value("Time") == "0"
  expect not tab.overflows_horizontally(css("html"))
}

test "a season starts on the first pond at the same heat, and its lily is chosen there" {
  set_time_limit(120s)
  tab = open_tab("/?pond=gale&lily=dynamo&heat=3")
  tab.click("Play a season")
  expect tab.address() == "/?lily=dynamo&season=3"
  expect words(tab, ".venue, h1 span") == "Mirror Lagoon | Round 1 of 5"
  expect season_rows(tab, ".sheet")[4] == "1 Padfield – – – – – 0 0"
  expect tab.count(css(".challenger, [name=pond]")) == 0
  tab.click("Inter Nymphaea")
  expect tab.address() == "/?lily=inter&season=3"
}

test "each round opens with its forecast and what's at stake" {
  set_time_limit(120s)
  tab = open_tab("/?lily=real&season=8")
  expect words(tab, ".forecast") == "A mild night and a fair crowd."
  expect words(tab, ".stakes")
    == "You keep it all season. Up to 6 tiles left in a halo are banked for the next round."

  tab.visit("/?lily=real&season=5-8-2-9-4")
  expect words(tab, ".forecast") == "The wind shreds scent and makes flying dear."
  expect words(tab, ".stakes")
    == "Inter are your challenger, and have picked their heat for this pond."
}

test "a later round shows the table, the halos and the challenger, and only its heat can change" {
  set_time_limit(120s)
  tab = open_tab("/?lily=real&season=5-5")
  tab.type("Heat", "8")
  expect tab.address() == "/?lily=real&season=5-8"
  tab.reload()
  expect words(tab, "h1 span, legend")
    == "Round 2 of 5 | Cold Snap Reach | The lilies | Set your heat: 8"
  expect season_rows(tab, ".sheet")[..2] == ["1 Real 10 – – – – 10 1", "2 Inter 7 – – – – 7 0"]
  expect words(tab, ".team-heat") == "heat 7 | heat 10 | heat 8 | heat 9 | heat 2"
  expect words(tab, ".team-tiles") == "62 tiles | 60 tiles | 60 tiles | 60 tiles | 66 tiles"
  expect tab.name_of(css(".choice:has(.challenger) input")) == "Inter Nymphaea"
  expect tab.is_checked("Real Victoria") and tab.is_disabled("Inter Nymphaea")
  for moment in Beat.all {
    skip_to(tab, moment)
    expect words(tab, ".account b") == "308 gold tiles" and tab.count(css(".gold")) == 308
  }
}

test "a season's address outranks the pond and the heat, and leaving gives the single night" {
  set_time_limit(120s)
  tab = open_tab("/?pond=gale&lily=real&heat=1&season=5-8-11-3")
  expect words(tab, "h1 span") == "Round 2 of 5" and tab.value("Heat") == "8"
  tab.click("Leave the season")
  expect tab.address() == "/?pond=frost&lily=real&heat=8"
  expect words(tab, ".team-heat") == "heat 3 | heat 10 | heat 8 | heat 9 | heat 2"
  expect words(tab, ".account b") == "300 gold tiles"
  expect tab.count(css(".challenger, .season-board")) == 0

  tab.visit("/?lily=real&season=5-8-2-9-4-7")
  expect words(tab, "h1 span") == "Round 5 of 5" and tab.value("Heat") == "4"
}

test "starting or leaving a season goes back to the top, and gives the title the focus" {
  set_time_limit(120s)
  tab = open_tab("/")
  for (button, title) in [("Play a season", "Round 1 of 5"), ("Leave the season", "Lily League")] {
    turn_wheel(tab, 10.0)
    expect scrolled(tab) == 10.0
    tab.click(button)
    expect scrolled(tab) == 0.0 and tab.is_focused(css("#title")) and words(tab, "h1 span") == title
  }
}
