import ../commentary/figures { numbers_in }
import ../rules/picks { every_pick }

fn due_figure(played: Game, team: Team, moment: Beat) -> Int? {
  match moment {
    :midnight => Clue.sag.reading(played, team)
    :small_hours => Clue.rustles.reading(played, team)
    :chill => Clue.thermometer.reading(played, team)
    :noon => Clue.chews.reading(played, team)
    :siesta => Clue.stare.reading(played, team)
    :reopening => played.lily(team, :lock).guests.size
    :near_leg | :middle_leg | :far_leg | :full_time => played.lily(team, moment).points()
    else => none
  }
}

test "in every game, a caption is only ever a clue until the reopening, and then the true figure" {
  for pick in every_pick() {
    played = Game(pick)
    for moment in Beat.all {
      for team in Team.all {
        due: List<Int> = if due_figure(played, team, moment) is some(figure) {
          [figure]
        } else {
          []
        }

        expect numbers_in(caption(played, team, moment) else "") == due
      }
    }
  }
}
