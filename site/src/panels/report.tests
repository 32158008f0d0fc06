import test_tabs { css, open_tab, wait }
import ../viewer { season_rows, skip_to, turn_wheel, words }

with test_tabs

test "the report waits for full time, and then explains a loss" {
  set_time_limit(120s)
  tab = open_tab("/?heat=8")
  skip_to(tab, :far_leg)
  expect tab.count(css(".verdict")) == 0
  turn_wheel(tab, 5000.0)
  expect words(tab, ".verdict") == "Beaten by Inter"
  expect words(tab, ".summary")
    == "You locked in 13 beetles, and 6 reached a white flower. "
      + "7 ran out of fuel and swam home. You had 1 tile left over."
  expect words(tab, ".option .score") == "2 | 4 | 6 | 7 | 9 | 10 | 9 | 7 | 6 | 4 | 2"
  expect words(tab, ".advice") == "Heats 4, 5 and 6 win here."
  expect words(tab, ".option:has(svg) .setting") == "4 | 5 | 6"
  expect tab.count(css("[aria-current] .block")) == 13
  expect tab.count(css("[aria-current] .counts")) == 6
}

test "a column replays the pond at its heat, from the top" {
  set_time_limit(120s)
  tab = open_tab("/?heat=8")
  turn_wheel(tab, 50_000.0)
  tab.click("Heat 7: 7 points from 12 beetles")
  wait(1s)
  expect tab.value("Heat") == "7" and words(tab, ".clock") == "17:00"
  skip_to(tab, :full_time)
  tab.click("Read the match report")
  expect words(tab, ".verdict") == "Real Victoria share the title"
  expect 0.0 < tab.bounding_box(css(".verdict")).y < 400.0
}

test "the next pond starts in the afternoon, with the same lily" {
  set_time_limit(120s)
  tab = open_tab("/?pond=gale&lily=inter&heat=4")
  turn_wheel(tab, 50_000.0)
  expect words(tab, ".verdict") == "Inter Nymphaea win!"
  tab.click("On to Mirror Lagoon")
  wait(1s)
  expect words(tab, ".clock, .venue") == "17:00 | Mirror Lagoon"
    and tab.is_checked("Inter Nymphaea")
}

test "a round's report has the table and the banks, and a change of heat replaces its points" {
  set_time_limit(120s)
  tab = open_tab("/?lily=real&season=5")
  turn_wheel(tab, 50_000.0)
  expect words(tab, ".verdict") == "Real Victoria win Mirror Lagoon!"
  expect season_rows(tab, ".report")[0] == "1 Real 10 – – – – 10 1"
  expect words(tab, ".banks dd") == "2 | 0 | 0 | 0 | 6" and tab.count(css(".option, .advice")) == 0
  skip_to(tab, :far_leg)
  expect season_rows(tab, "main").all(row => row.ends_with(" – – – – – 0 0"))

  turn_wheel(tab, -50_000.0)
  tab.type("Heat", "8")
  skip_to(tab, :full_time)
  expect season_rows(tab, ".report") == [
    "1 Inter 7 – – – – 7 1",
    "2 Real 6 – – – – 6 0",
    "2 Padfield 6 – – – – 6 0",
    "4 Sporting 5 – – – – 5 0",
    "5 Dynamo 2 – – – – 2 0",
  ]
}

test "a round's report names its round, and the last one says that nothing is banked" {
  set_time_limit(120s)
  tab = open_tab("/?lily=real&season=8")
  skip_to(tab, :full_time)
  expect words(tab, ".verdict") == "Beaten by Inter on Mirror Lagoon"
  expect words(tab, ".report h3") == "The table after round 1 | Tiles banked in the roots"
  expect not tab.is_visible("Nothing is banked after the last round.")

  tab.visit("/?lily=real&season=5-8-2-9-4")
  skip_to(tab, :full_time)
  expect words(tab, ".report h3") == "The final table"
  expect tab.is_visible("Nothing is banked after the last round.")
}

test "the next round starts at the same heat, and counts only while it's at full time" {
  set_time_limit(120s)
  tab = open_tab("/?lily=real&season=5")
  turn_wheel(tab, 50_000.0)
  always(
    () => words(tab, ".venue") == "Mirror Lagoon" or words(tab, ".clock") == "17:00",
    () => {
      tab.click("On to Cold Snap Reach")
      wait(1s)
    },
  )
  expect tab.address() == "/?lily=real&season=5-5" and tab.is_focused(css("#title"))
  tab.type("Heat", "8")
  for _ in 0..2 {
    turn_wheel(tab, 50_000.0)
    expect season_rows(tab, ".report") == [
      "1 Real 10 7 – – – 17 2",
      "2 Inter 7 6 – – – 13 0",
      "3 Sporting 5 6 – – – 11 0",
      "4 Padfield 6 2 – – – 8 0",
      "5 Dynamo 1 4 – – – 5 0",
    ]

    turn_wheel(tab, -50_000.0)
    expect season_rows(tab, ".sheet")[0] == "1 Real 10 – – – – 10 1"
  }
}

test "a whole season can be played by its buttons, and a new one starts from nothing" {
  set_time_limit(120s)
  tab = open_tab("/")
  tab.click("Play a season")
  for round, heat in [8, 2, 9, 4] {
    turn_wheel(tab, 50_000.0)
    banked = tab.texts(css(".banks dd")).filter_map(figure => figure.to_int())
    tab.click("On to {Pond.all[round + 1].title}")
    expect tab.texts(css(".team-tiles")) == banked.map(roots => "{60 + roots} tiles")
    tab.type("Heat", "{heat}")
  }

  expect tab.address() == "/?lily=real&season=5-8-2-9-4"
  turn_wheel(tab, 50_000.0)
  expect words(tab, ".verdict") == "Real Victoria share Gale Flats"
    and tab.count(css(".banks")) == 0
  expect words(tab, ".report td:nth-last-child(2)") == "41 | 36 | 24 | 21 | 14"
  tab.click("New season")
  expect tab.address() == "/?lily=real&season=4"
  expect words(tab, ".clock, .account b, h1 span") == "17:00 | 300 gold tiles | Round 1 of 5"
  expect words(tab, ".sheet td:nth-last-child(2)") == "0 | 0 | 0 | 0 | 0"
}

test "the last round's report crowns those ranked first, whoever won its pond" {
  set_time_limit(120s)
  tab = open_tab("/?lily=real&season=5-8-2-9")
  skip_to(tab, :full_time)
  expect tab.count(css(".trophy")) == 0 and tab.count("On to Gale Flats") == 1
  for (heats, crowning, top_rows) in [
    ("5-8-2-9-4", "Real Victoria are crowned champions!", "1 | Real | 41 | 5 | 2 | Inter | 36 | 2"),
    (
      "5-5-5-5-5",
      "Inter Nymphaea are crowned champions!",
      "1 | Inter | 37 | 3 | 2 | Real | 34 | 2",
    ),
    ("5-8-0-6-4", "Real Victoria are crowned champions!", "1 | Real | 37 | 3 | 2 | Inter | 37 | 2"),
    (
      "5-8-2-4-6",
      "Inter and Real are crowned joint champions!",
      "1 | Inter | 37 | 3 | 1 | Real | 37 | 3 | 3 | Padfield | 25",
    ),
  ] {
    tab.visit("/?lily=real&season={heats}")
    skip_to(tab, :full_time)
    expect words(tab, ".crowning h2") == crowning and tab.count(css(".trophy")) == 1
    expect words(tab, ".report tbody tr > :is(:nth-child(-n+2), :nth-child(n+8))")
      .starts_with(top_rows)
    skip_to(tab, :far_leg)
    expect tab.count(css(".trophy")) == 0
  }
}
