import ./game { Pick }
import ./picks { every_pick }

test "a clue isn't known before its hour, or after the count" {
  expect latest_clue(:supper) is none and latest_clue(:reopening) is none
  expect latest_clue(:midnight) == :sag and latest_clue(:dawn) == :thermometer
}

test "the readings follow what's inside" {
  played = Game(Pick { pond: :mirror, team: :real, heat: 5 })

  // Dynamo has 17 guests at heat 10, and Padfield 6 at heat 2.
  expect 34 <= Clue.sag.reading(played, :dynamo) <= 40
  expect 36 <= Clue.rustles.reading(played, :padfield) <= 65
  expect Clue.thermometer.reading(played, :padfield) == 25
}

test "silence at noon always means an empty larder, unless the player drew nobody at all" {
  for pick in every_pick() {
    played = Game(pick)
    for team in Team.all {
      is_empty = played.lily(team, :dawn).gold.count(:halo) == 0
      is_deserted = team == pick.team and played.lily(team, :dawn).guests.is_empty()
      expect (Clue.chews.reading(played, team) == 0) == (is_empty or is_deserted)
    }
  }
}

test "in every game, each reading is within its error of what's inside" {
  for pick in every_pick() {
    played = Game(pick)
    for team in Team.all {
      guests = played.lily(team, :lock).guests.size
      eating = min(guests, played.lily(team, :dawn).gold.count(:halo))
      expect 0 <= Clue.sag.reading(played, team) - 2 * guests <= 6
      expect 0 <= Clue.rustles.reading(played, team) - 6 * guests <= 29
      expect Clue.thermometer.reading(played, team) == pick.pond.low + pick.heat_of(team)
      expect 8 * eating <= Clue.chews.reading(played, team) <= 12 * eating
      expect 2 <= Clue.stare.reading(played, team) - guests <= 21
    }
  }
}

test "a clue only hints, since the same reading can come from different catches" {
  set_time_limit(120s)
  for clue in Clue.all {
    var seen = Set<(Int, Int)>()
    for pick in every_pick() {
      played = Game(pick)
      for team in Team.all {
        _ = seen.add((clue.reading(played, team), played.lily(team, :lock).guests.size))
      }
    }

    expect seen.any(one => one.0 > 0 and seen.any(other => one.0 == other.0 and one.1 != other.1))
  }
}
