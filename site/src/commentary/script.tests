import ../rules/clues { Clue }
import ../rules/game { Pick }
import ../rules/picks { every_pick }
import ../rules/pond { Team }
import ../rules/season { Season }
import ../rules/standings { standings_at }

fn said(heat: Int, beat: Beat) -> Text {
  exchange = call_at(Game(Pick { pond: :mirror, team: :real, heat }), beat)
  "{exchange.jacana} / {exchange.caiman}"
}

test "the first evening's figures" {
  expect said(5, :sunset).starts_with("Dynamo will burn hottest tonight, at heat 10!")
  expect said(5, :second_wave).ends_with(
    "Dynamo stay in front, on 6 beetles! / Your lily has 3 beetles to show for 10 tiles."
  )
  expect said(5, :rush).starts_with("28 beetles at once") and said(5, :rush).ends_with("makes 10.")
}

test "the scent is called stronger as the heat goes up" {
  for (heat, scent) in [
    (0, "they're stone cold! They won't burn a single tile!"),
    (1, "that's a whisper of pineapple, at 1 tile a wave."),
    (3, "that's a whisper of pineapple, at 3 tiles a wave."),
    (4, "smell that pineapple! That's 4 tiles a wave!"),
    (7, "smell that pineapple! That's 7 tiles a wave!"),
    (8, "my eyes are watering! That's 8 tiles a wave!"),
  ] {
    expect said(heat, :opening).starts_with("Real Victoria unfurl, and {scent} / ")
  }
}

test "in a season, the first evening gives the player's halo and introduces the challenger" {
  played = Game(Season(:inter, [0]).pick(0))
  expect call_at(played, :afternoon).caiman.ends_with("plus what it just banked. Yours has 66.")
  expect call_at(played, :sunset).jacana.ends_with("Meet your challenger: Real, at heat 8!")
}

test "the lock-in follows the player's larder and the cold" {
  expect said(5, :lock).contains("Dynamo led the last count on 9,")
  expect said(5, :supper)
    .contains("10 beetles sitting down to 40 tiles! / Each beetle needs 2 to 4")
  expect said(5, :chill).starts_with("Padfield are below") and said(5, :chill).ends_with("nothing.")
  expect said(1, :chill).starts_with("Real and Padfield are")
    and said(1, :chill).ends_with(" 8 tiles.")
  expect said(4, :dawn).starts_with("That's 8 tiles left for 9")
    and said(4, :dawn).contains("carrying 4 tiles. The far flower takes 4.")
  expect said(3, :dawn).starts_with("That's 20 tiles left for 7")
    and said(3, :dawn).contains("carrying 4 tiles")
  expect said(8, :dawn).contains("carrying 2 tiles")
  expect said(5, :noon).starts_with("Not a crunch from Dynamo and Sporting!")
  expect said(1, :pollen).starts_with("You have 4 beetles dusted, with 16 tiles on board!")
}

test "the lead changes hands on the last flight" {
  expect said(8, :reopening)
    .starts_with("The biggest catch goes to Dynamo, with 15 beetles! / You have 13.")
  expect said(8, :near_leg)
    == "17 in, and 10 in the water! Real and Sporting share the lead, on 5 points! / You have 5 points, with 8 still flying."
  expect said(8, :middle_leg).contains("Real take the lead, on 6 points!")
  expect said(8, :far_leg)
    .ends_with("Inter take the lead, on 7 points! / You have 6 points, and nobody left in the air.")
  expect said(8, :full_time)
    == "Inter win Mirror Lagoon, on 7 points! / Dynamo locked in 15 beetles and lost. Feed your guests."
}

test "a draw is called as a draw" {
  expect said(7, :full_time).starts_with("Inter and Real share Mirror Lagoon, on 7 points!")
}

test "a flower that drew nobody is called as empty" {
  played = Game(Pick { pond: :whisper, team: :inter, heat: 0 })
  expect call_at(played, :supper).jacana.ends_with("60 tiles on the table, and nobody has come!")
}

const counts: List<Beat> = [
  :first_wave, :second_wave, :third_wave, :reopening, :near_leg, :middle_leg, :far_leg, :full_time,
]

test "in every game, the leaders that are named are just those who top the standings" {
  for pick in every_pick() {
    played = Game(pick)
    for moment in counts {
      words = call_at(played, moment).jacana
      for row in standings_at(played, moment) {
        expect words.contains(row.team.short_title) == (row.rank == 1)
      }
    }
  }
}

test "in every game, the rivals under suspicion are just those with the highest reading" {
  for pick in every_pick() {
    played = Game(pick)
    rivals = Team.all.filter(team => team != pick.team)
    for clue in [Clue.sag, Clue.rustles, Clue.stare] {
      words = call_at(played, clue.beat).jacana
      for team in rivals {
        reading = clue.reading(played, team)
        is_highest = rivals.all(other => clue.reading(played, other) <= reading)
        expect words.contains(team.short_title) == is_highest
        if is_highest { expect words.contains(" {reading} ") }
      }
    }
  }
}

test "the fares are called at take-off" {
  expect said(5, :take_off).starts_with("All 55 beetles")
  expect said(5, :take_off).ends_with("2 tiles to the near one, 3 to the middle and 4 to the far.")
}

test "the rustles only back up the sag when they name the same rivals" {
  for pick in every_pick() {
    played = Game(pick)
    (sag, rustles) = (call_at(played, :midnight).jacana, call_at(played, :small_hours).jacana)
    is_same =
      Team.all.all(team => sag.contains(team.short_title) == rustles.contains(team.short_title))
    expect rustles.contains("First the sag") == is_same
  }
}
