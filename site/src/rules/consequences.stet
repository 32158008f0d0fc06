// What follows from the timetable over a whole game, for any of the five lilies.
part of game

pub proof fn follows_timetable(game: Game, team: Team, beat: Beat) {
  claim game.lily(team, beat).heat == game.pick.heat_of(team)
  claim game.lily(team, beat).gold.roots == game.pick.roots[Int(team)]
  claim keeps_timetable(
    game.pick.pond,
    beat,
    game.lily(team, beat.previous()),
    game.lily(team, beat),
  )
}

// A lily starts with 60 tiles and its roots, all in its halo, and has that many at every beat.
pub proof fn keeps_its_tiles(game: Game, team: Team, beat: Beat) {
  claim game.pick.halo_of(team) == 60 + game.pick.roots[Int(team)] <= 66
  claim game.lily(team, :afternoon).gold.count(:halo) == game.pick.halo_of(team)
  claim game.lily(team, beat).gold.places.size == game.pick.halo_of(team)
}

// The halo never runs out during the waves, so the burn tells nothing but the heat.
pub proof fn only_burns_at_dusk(game: Game, team: Team, beat: Beat) {
  require not Beat.lock.is_before(beat)
  decreases Int(beat)

  spec waves =
    [Beat.first_wave, :second_wave, :third_wave, :rush].count(wave => not beat.is_before(wave))
  spec burned = waves * game.pick.heat_of(team)
  claim every pile: Pile {
    game.lily(team, beat).gold.count(pile) == match pile {
      :burned => burned
      :halo => game.pick.halo_of(team) - burned
      else => 0
    }
  }

  claim game.lily(team, beat).gold.eaten() == 0

  follows_timetable(game, team, beat)
  if beat != :afternoon { only_burns_at_dusk(game, team, beat.previous()) }
}

// The fare is the figure that the team sheet and the commentary quote.
pub proof fn scores_just_with_its_fare(game: Game, team: Team, seat: Int) {
  spec start = game.lily(team, :reopening)
  spec end = game.lily(team, :full_time)

  require 0 <= seat < start.guests.size

  claim end.guests.size == start.guests.size
  claim if fuel(start, seat) >= game.pick.pond.fare(seat % 3) {
    end.guests[seat] == :scored
  } else {
    end.guests[seat] is :ditched(_)
  }

  // A beetle never pays more than its fare, and one that ditches has nothing left.
  claim fuel(game.lily(team, :far_leg), seat)
    == max(0, fuel(start, seat) - game.pick.pond.fare(seat % 3))

  follows_timetable(game, team, :take_off)
  prove game.lily(team, :take_off).guests[seat] == :flying
  follows_timetable(game, team, :near_leg)
  follows_timetable(game, team, :middle_leg)
  follows_timetable(game, team, :far_leg)
  follows_timetable(game, team, :full_time)
}

pub proof fn catch_never_shrinks(game: Game, team: Team, earlier: Beat, later: Beat) {
  require not later.is_before(earlier)
  decreases Int(later)
  claim game.lily(team, earlier).guests.size <= game.lily(team, later).guests.size
  claim if not earlier.is_before(:rush) {
    game.lily(team, earlier).guests.size == game.lily(team, later).guests.size
  }

  if earlier != later {
    catch_never_shrinks(game, team, earlier, later.previous())
    follows_timetable(game, team, later)
  }
}

pub proof fn points_are_fares_paid(game: Game, team: Team) {
  spec start = game.lily(team, :reopening)
  claim game.final_points(team) == range_list(0, start.guests.size)
    .count(seat => fuel(start, seat) >= game.pick.pond.crossing + seat % 3)

  catch_never_shrinks(game, team, :reopening, :full_time)
  prove every seat, guest in game.lily(team, :full_time).guests {
    (guest == :scored) == (fuel(start, seat) >= game.pick.pond.crossing + seat % 3)
  } by {
    scores_just_with_its_fare(game, team, seat)
  }
}

// However full a flower is, it has no points until a beetle has flown somewhere.
pub proof fn no_points_before_the_flight(game: Game, team: Team, beat: Beat) {
  require beat.is_before(:near_leg)
  claim game.lily(team, beat).points() == 0 and game.lily(team, beat).ditched() == 0

  follows_timetable(game, team, beat)
  follows_timetable(game, team, :pollen)
}
