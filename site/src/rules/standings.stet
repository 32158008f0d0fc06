// The league table, as far as the audience can know it.
import ./beat { Beat }
import ./game { Game, catch_never_shrinks, no_points_before_the_flight }
import ./pond { Team }
import ./rulebook { count_at_eight, is_secret_at, look_alike }
import ./secrets { are_catches_secret, counted_guests, is_catch_secret }

pub type Catch = exactly(Int) | at_least(Int)

// Teams that are level share a rank, and nobody has one while the catches are secret.
pub data Standing { team: Team, rank: Int?, guests: Catch, ditched: Int, points: Int }

// The table goes by the last full count of guests, until the last flight brings points.
pub fn merit(game: Game, team: Team, beat: Beat) -> Int {
  claim result
    == if is_secret_at(beat) {
      count_at_eight(game, team)
    } else if beat.minutes() < (24 + 19) * 60 + 15 {
      game.lily(team, beat).guests.size
    } else {
      game.lily(team, beat).guests.count(guest => guest == :scored)
    }

  if are_catches_secret(beat) { return counted_guests(game, team) }
  lily = game.lily(team, beat)
  if beat.is_before(:near_leg) { lily.guests.size } else { lily.points() }
}

pub fn standing(game: Game, team: Team, beat: Beat) -> Standing {
  claim result.team == team and result.points == game.lily(team, beat).points()
  claim if result.guests is :exactly(count) { count == game.lily(team, beat).guests.size }
  claim (result.guests is :at_least(_)) == (team != game.pick.team and is_secret_at(beat))
  claim result.ditched == game.lily(team, beat).guests.count(guest => guest is :ditched(_))

  // The 9 in "9 + ?" is the count at 20:00, and never promises more than is really there.
  claim if result.guests is :at_least(count) { count == count_at_eight(game, team) }
  claim if result.guests is :at_least(count) { count <= game.lily(team, beat).guests.size } by {
    catch_never_shrinks(game, team, :third_wave, beat)
  }

  claim (result.rank is none) == is_secret_at(beat)
  claim if result.rank is some(rank) {
    rank == 1 + Team.all.count(other => merit(game, other, beat) > merit(game, team, beat))
  }

  lily = game.lily(team, beat)
  own_merit = merit(game, team, beat)
  ahead = Team.all.count(other => merit(game, other, beat) > own_merit)
  Standing {
    team,
    rank: if are_catches_secret(beat) { none } else { ahead + 1 },
    guests: if is_catch_secret(game, team, beat) {
      :at_least(counted_guests(game, team))
    } else {
      :exactly(lily.guests.size)
    },
    ditched: lily.ditched(),
    points: lily.points(),
  }
}

pub fn running_order(game: Game, beat: Beat) -> List<Team> {
  claim is_permutation(result, Team.all)
  claim every at in 1..result.size {
    merit(game, result[at - 1], beat) >= merit(game, result[at], beat)
  }

  // Teams that are level stay in the order that they float in, so a tie tells nothing.
  claim every at in 1..result.size {
    merit(game, result[at - 1], beat) > merit(game, result[at], beat)
      or Int(result[at - 1]) < Int(result[at])
  }

  Team.all.sorted_by(team => -merit(game, team, beat))
}

pub fn standings_at(game: Game, beat: Beat) -> List<Standing> {
  claim result.size == Team.all.size
  claim every at, team in running_order(game, beat) { result[at] == standing(game, team, beat) }

  running_order(game, beat).map(team => standing(game, team, beat))
}

// The final table and the title can't disagree.
pub proof fn champions_come_first(game: Game, team: Team) {
  claim (standing(game, team, :full_time).rank == 1) == game.champions().has(team)
}

pub proof fn standings_keep_the_secret(one: Game, other: Game, beat: Beat) {
  require look_alike(one, other) and beat.is_before(:reopening)
  claim running_order(one, beat) == running_order(other, beat)
  claim standings_at(one, beat) == standings_at(other, beat)

  prove every team: Team { standing(one, team, beat) == standing(other, team, beat) } by {
    row_keeps_the_secret(one, other, team, beat)
  }

  permutation_sorted(
    running_order(one, beat),
    running_order(other, beat),
    (a, b) => (-merit(one, a, beat), Int(a)) < (-merit(one, b, beat), Int(b)),
  )
}

proof fn row_keeps_the_secret(one: Game, other: Game, team: Team, beat: Beat) {
  require look_alike(one, other) and beat.is_before(:reopening)
  require every rival: Team { merit(one, rival, beat) == merit(other, rival, beat) }
  claim standing(one, team, beat) == standing(other, team, beat)

  no_points_before_the_flight(one, team, beat)
  no_points_before_the_flight(other, team, beat)
}
