// Five rounds, one on each pond. A Season is made from the heats of the finished rounds alone, so
// the heat of the round in play can't reach them, the halos or the challenger.
import ./beat { Beat }
import ./game { Challenger, Game, Pick, backed_points }
import ./gold { Roots }
import ./lily { Heat, max_heat }
import ./pond { Pond, Team }
import ./rulebook
import ./season_table { Entry, Scores, ranked_first, table_of }

// `fixture` is the round in play, but for the player's heat.
pub type Season { pub readonly finished: List<Game>, fixture: Pick }
  claim every round, played in @finished { comes_next(@finished[..round], played.pick) }
  claim comes_next(@finished, @fixture)

pub fn Season.new(team: Team, heats: [Heat]) -> Season {
  require heats.size < Pond.all.size
  claim result.fixture.team == team
  claim result.finished.map(played => played.pick.heat) == heats

  // Each round follows from its own heat and the rounds before it, so no later one can change it.
  claim every round, played in result.finished {
    played == next_round(result.finished[..round], team, heats[round])
  }

  var finished = List<Game>()
  for heat in heats { finished.push(next_round(finished, team, heat)) }

  fixture = fixture_after(finished, team)
  Season { finished, fixture }
}

pub fn Season.pick(self, heat: Heat) -> Pick {
  claim result.heat == heat and result.team == @fixture.team and comes_next(@finished, result)

  Pick { ..@fixture, heat }
}

// The round in play counts once, and only from its full time.
pub fn Season.table_at(self, current: Game, beat: Beat) -> List<Entry> {
  claim if beat == :full_time {
    result == table_of(@finished.map(scores_of) + [scores_of(current)])
  } else {
    result == table_of(@finished.map(scores_of))
  }

  var rounds = @finished.map(scores_of)
  if beat == :full_time { rounds.push(scores_of(current)) }
  table_of(rounds)
}

// Nobody is crowned until the last round's full time, and then just those who are ranked first.
pub fn Season.crowned_at(self, current: Game, beat: Beat) -> List<Team> {
  claim every team: Team {
    result.has(team)
      == (@finished.size == 4
        and beat == :full_time
        and any row in @table_at(current, beat) { row.team == team and row.rank == 1 })
  }

  if not @fixture.pond.is_last() or beat != :full_time { return [] }
  ranked_first(@table_at(current, beat))
}

fn scores_of(played: Game) -> Scores {
  claim every team: Team { result[Int(team)] == played.final_points(team) }

  for_each_team(team => played.final_points(team))
}

fn for_each_team<T>(figure: fn(Team) -> T) -> [T; 5] {
  [figure(:inter), figure(:dynamo), figure(:real), figure(:sporting), figure(:padfield)]
}

fn next_round(finished: [Game], team: Team, heat: Heat) -> Game {
  proved require every played in finished { played.pick.team == team }

  Game(Pick { ..fixture_after(finished, team), heat })
}

fn fixture_after(finished: [Game], team: Team) -> Pick {
  require finished.size < Pond.all.size
  proved require every played in finished { played.pick.team == team }
  claim result.team == team and comes_next(finished, result)

  pond = Pond.all[finished.size]
  latest = finished.last() else return Pick { pond, team, heat: 0, is_in_season: true }
  roots = for_each_team<Roots>(other => latest.banked(other))
  entries = table_of(finished.map(scores_of))
  rival = entries[if entries[0].team == team { 1 } else { 0 }].team
  challenger = Challenger { team: rival, heat: best_heat(pond, roots, rival) }
  Pick { pond, team, heat: 0, is_in_season: true, roots, challenger }
}

fn best_heat(pond: Pond, roots: [Roots; 5], team: Team) -> Heat {
  claim is_best_heat(pond, roots, team, result)

  var best: Heat = 0, most = trial_points(pond, roots, team, 0)
  for heat in 1..=max_heat {
    // `best` is the lowest of the best heats that have been tried.
    invariant best < heat and most == trial_points(pond, roots, team, best)
    invariant every other: Heat {
      margin = most - trial_points(pond, roots, team, other)
      other >= heat or (if other < best { margin > 0 } else { margin >= 0 })
    }

    points = trial_points(pond, roots, team, heat)
    if points > most { (best, most) = (heat, points) }
  }

  best
}

// What a lily would score if the other four played their usual heats.
fn trial_points(pond: Pond, roots: [Roots; 5], team: Team, heat: Heat) -> Int {
  backed_points(Pick { pond, team, heat, roots })
}

// "The season" in README.md, as the round that has to follow these finished ones.
spec fn comes_next(finished: [Game], pick: Pick) -> Bool {
  if not pick.is_in_season or Int(pick.pond) != finished.size { return false }
  latest = finished.last() else return pick.roots == [0; 5] and pick.challenger is none
  challenger = pick.challenger else return false
  first_rival = table_of(finished.map(scores_of)).first_where(row => row.team != pick.team)
  pick.team == latest.pick.team
    and (every team: Team { pick.roots[Int(team)] == rulebook.banked(latest, team) })
    and first_rival?.team == challenger.team
    and is_best_heat(pick.pond, pick.roots, challenger.team, challenger.heat)
}

// No heat scores more, and no lower heat scores as much.
spec fn is_best_heat(pond: Pond, roots: [Roots; 5], team: Team, heat: Heat) -> Bool {
  every other: Heat {
    margin = trial_points(pond, roots, team, heat) - trial_points(pond, roots, team, other)
    if other < heat { margin > 0 } else { margin >= 0 }
  }
}
