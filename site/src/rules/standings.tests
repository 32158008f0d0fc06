import ./game { Pick }
import ./picks { every_pick }

fn ranks(heat: Int, beat: Beat) -> List<(Team, Int?)> {
  standings_at(Game(Pick { pond: :mirror, team: :real, heat }), beat)
    .map(row => (row.team, row.rank))
}

test "the table goes by guests at the count, and by points after the flight" {
  expect ranks(5, :reopening)
    == [(:dynamo, 1), (:sporting, 2), (:real, 3), (:inter, 4), (:padfield, 5)]
  expect ranks(5, :full_time)
    == [(:real, 1), (:inter, 2), (:padfield, 3), (:sporting, 4), (:dynamo, 5)]
}

test "teams that are level share a rank" {
  expect ranks(7, :full_time)
    == [(:inter, 1), (:real, 1), (:padfield, 3), (:sporting, 4), (:dynamo, 5)]
}

test "a shut rival's catch is hidden, and what's said of it is true" {
  for pick in every_pick() {
    played = Game(pick)
    for moment in Beat.all {
      rival = if pick.team == :inter { Team.padfield } else { Team.inter }
      lily = played.lily(rival, moment)
      if lily.bloom is :shut | :ripe {
        expect standing(played, rival, moment).guests is :at_least(count)
          and count <= lily.guests.size
      }
    }
  }
}
