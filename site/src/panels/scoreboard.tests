import test_tabs { BrowserTab, css, open_tab }
import ../rules/clues { Clue }
import ../rules/picks { every_pick }
import ../viewer { skip_to, the_game, words }

fn rows(tab: BrowserTab) -> List<Text> {
  cells = tab.texts(css(".scoreboard tbody tr > *"))
  List.filled_by(5, row => cells[7 * row..7 * row + 7].join(" | "))
}

test "the standings follow the night, forward and back" with test_tabs {
  set_time_limit(120s)
  tab = open_tab("/")
  skip_to(tab, :third_wave)
  expect rows(tab) == [
    "1 | Dynamo | 10 | 30 | 9 | 3.3 | 0",
    "2 | Sporting | 8 | 24 | 7 | 5.1 | 0",
    "3 | Real | 5 | 15 | 5 | 6.0 | 0",
    "4 | Inter | 4 | 12 | 4 | 6.0 | 0",
    "5 | Padfield | 2 | 6 | 2 | 6.0 | 0",
  ]

  skip_to(tab, :reopening)
  expect rows(tab)[2] == "3 | Real | 5 | 40 | 10 | 4.0 | 0" and tab.is_visible("Fuel")

  skip_to(tab, :full_time)
  expect words(tab, ".basis") == "final" and tab.is_visible("Ditched")
  expect rows(tab) == [
    "1 | Real | 5 | 0 | 10 | 4.0 | 10",
    "2 | Inter | 4 | 0 | 7 | 6.0 | 7",
    "3 | Padfield | 2 | 0 | 6 | 5.0 | 6",
    "4 | Sporting | 8 | 10 | 15 | 1.8 short | 5",
    "5 | Dynamo | 10 | 16 | 17 | 1.1 short | 1",
  ]

  skip_to(tab, :chill)
  expect words(tab, ".basis") == "in order of the 20:00 count" and tab.is_visible("Inside")
  expect rows(tab) == [
    "? | Dynamo | 10 | 33°C | 9 + ? | ? | 0",
    "? | Sporting | 8 | 31°C | 7 + ? | ? | 0",
    "? | Real | 5 | 28°C | 10 | 4.0 | 0",
    "? | Inter | 4 | 27°C | 4 + ? | ? | 0",
    "? | Padfield | 2 | 25°C | 2 + ? | ? | 0",
  ]
}

test "in the lock-in, the player's row is placed by the count at 20:00" with test_tabs {
  set_time_limit(120s)
  tab = open_tab("/?pond=mirror&lily=real&heat=8")
  skip_to(tab, :supper)
  expect words(tab, ".basis") == "in order of the 20:00 count"
  expect rows(tab)[..2]
    == ["? | Dynamo | 10 | 40 | 8 + ? | ? | 0", "? | Real | 8 | 32 | 13 | 2.1 short | 0"]
}

test "the caption says whether the standings go by beetles or by points" with test_tabs {
  set_time_limit(120s)
  tab = open_tab(the_game)
  for moment in [Beat.third_wave, :reopening, :take_off] {
    skip_to(tab, moment)
    expect words(tab, ".basis") == "by beetles, for now"
  }

  for moment in [Beat.near_leg, :far_leg] {
    skip_to(tab, moment)
    expect words(tab, ".basis") == "by points"
  }
}

// The Ration column as a screen reader says it, for the lilies from left to right.
fn rations(tab: BrowserTab) -> List<Text> {
  lines = tab.texts(css(".scoreboard tbody tr > *")).chunks(7).map(cells => (cells[1], cells[5]))
  Team.all.flat_map(team => lines.filter(line => line.0 == team.short_title).map(line => line.1))
}

test "the rations follow the night, stay as they were at take-off, and scroll back" with test_tabs {
  set_time_limit(120s)
  tab = open_tab("/?pond=mirror&lily=real&heat=8")
  skip_to(tab, :opening)
  expect words(tab, ".scoreboard thead th")
    == "# | Team | Heat | Burned | Beetles | Ration | Points"
  expect rations(tab) == ["–", "–", "–", "–", "–"]
  skip_to(tab, :first_wave)
  expect rations(tab) == ["6.0", "6.0", "6.0", "6.0", "–"]
  skip_to(tab, :third_wave)
  expect rations(tab) == ["6.0", "3.7", "5.1", "6.0", "6.0"]

  for moment in [Beat.take_off, :middle_leg, :full_time] {
    skip_to(tab, moment)
    expect rations(tab) == ["6.0", "1.3 short", "2.1 short", "2.0 short", "5.0"]
    expect tab.count(css(".short")) == 3
  }

  skip_to(tab, :third_wave)
  expect rations(tab) == ["6.0", "3.7", "5.1", "6.0", "6.0"] and tab.count(css(".short")) == 0
}

test "a ration is short below the cost of the pond's middle flower, and not at it" with test_tabs {
  set_time_limit(120s)
  tab = open_tab("/?pond=carnival&lily=real&heat=10")
  skip_to(tab, :third_wave)
  expect rations(tab) == ["6.0", "4.5", "3.3 short", "5.5", "6.0"]

  tab.visit("/?lily=real&season=5-8")
  skip_to(tab, :take_off)
  expect rations(tab) == ["4.6", "2.2 short", "4.0", "3.0", "3.0"]

  tab.visit("/?pond=gale&lily=real&heat=4")
  skip_to(tab, :full_time)
  expect rations(tab) == ["5.0", "2.6 short", "4.4", "2.7 short", "3.7 short"]

  tab.visit("/?lily=inter&season=0-0-0-0")
  skip_to(tab, :full_time)
  expect rations(tab) == ["–", "3.5", "3.5", "4.5", "6.0"]
}

test "from the rush until the reopening, only the player's ration is shown" with test_tabs {
  set_time_limit(120s)
  tab = open_tab("/?pond=mirror&lily=real&heat=8")
  for moment in [Beat.rush, :pollen] {
    skip_to(tab, moment)
    expect rations(tab) == ["?", "?", "2.1 short", "?", "?"] and tab.count(css(".short")) == 1
  }

  skip_to(tab, :reopening)
  expect rations(tab) == ["6.0", "1.3 short", "2.1 short", "2.0 short", "5.0"]
}

// The fourth column's title, and a team's entry in it. Until the reopening, these go by nothing but
// the heat and the clues.
fn due_detail(played: Game, team: Team, moment: Beat) -> (Text, Text) {
  (heat, host) = (played.pick.heat_of(team), played.lily(team, moment))
  match moment {
    :afternoon | :sunset | :opening => ("Burned", "0")
    :first_wave => ("Burned", "{heat}")
    :second_wave => ("Burned", "{2 * heat}")
    :third_wave => ("Burned", "{3 * heat}")
    :rush | :lock | :supper => ("Burned", "{4 * heat}")
    :midnight => ("Sag", "{Clue.sag.reading(played, team)} mm")
    :small_hours => ("Rustles", "{Clue.rustles.reading(played, team)}/min")
    :chill | :dawn => ("Inside", "{played.pick.pond.low + heat}°C")
    :noon => ("Chews", "{Clue.chews.reading(played, team)}/min")
    :siesta | :pollen => ("Stare", "{Clue.stare.reading(played, team)} s")
    :reopening | :take_off => ("Fuel", "{host.gold.eaten()}")
    :near_leg | :middle_leg | :far_leg | :full_time => ("Ditched", "{host.ditched()}")
  }
}

test "in every game, each line of the table says what may be known at that beat, and no more" {
  set_time_limit(120s)
  for pick in every_pick() {
    played = Game(pick)
    for moment in Beat.all {
      for row in standings_at(played, moment) {
        (line, host) = (line_for(row, played, moment), played.lily(row.team, moment))
        expect (line.team, line.heat, line.points) == (row.team, host.heat, host.points())
        expect line.rank.to_int() == row.rank and (line.rank == "?") == are_catches_secret(moment)
        expect (detail_title(moment), line.detail) == due_detail(played, row.team, moment)
        ration = ration_at(played, row.team, moment)
        expect line.is_short == ration.is_short(pick.pond)
        expect line.ration == match ration {
          :secret => "?"
          :no_guests => "–"
          :tenths(tenths) => (F64(tenths) / 10.0).to_fixed(1)
        }

        if are_catches_secret(moment) and row.team != pick.team {
          expect line.guests == "{played.lily(row.team, :third_wave).guests.size} + ?"
        } else {
          expect line.guests == "{host.guests.size}"
        }
      }
    }
  }
}
