// What follows from the timetable over a whole game, for any of the five lilies.
part of game

pub proof fn follows_timetable(game: Game, team: Team, beat: Beat) {
  claim game.lily(team, beat).heat == game.pick.heat_of(team)
  claim keeps_timetable(
    game.pick.pond,
    beat,
    game.lily(team, beat.previous()),
    game.lily(team, beat),
  )
}
