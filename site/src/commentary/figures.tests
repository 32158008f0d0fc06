// Reads every number and team back out of the commentary, in every game, and works each out afresh.
import ../rules/beat { Beat }
import ../rules/clues { Clue }
import ../rules/game { Game }
import ../rules/picks { every_pick }
import ../rules/pond { Team }
import ./script { call_at }

pub fn numbers_in(words: Str) -> List<Int> {
  words.bytes
    .map(byte => if byte.is_digit() { byte } else { ' ' })
    .words()
    .list()
    .filter_map(digits => digits.utf8_lossy().to_int())
}

pub fn teams_in(words: Str) -> List<Team> {
  Team.all.filter(team => words.contains(team.short_title))
}

data Facts { numbers: List<Int> = [], teams: List<Team> = [] }

fn facts_in(words: Str) -> Facts { Facts { numbers: numbers_in(words), teams: teams_in(words) } }
fn just(numbers: [Int]) -> Facts { Facts { numbers } }

fn highest(teams: [Team], measure: fn(Team) -> Int) -> Facts {
  best = teams.filter(team => teams.all(other => measure(other) <= measure(team)))
  Facts { numbers: [measure(best[0])], teams: best }
}

fn rivals_in(played: Game) -> List<Team> { Team.all.filter(team => team != played.pick.team) }

fn fullest(played: Game, moment: Beat) -> Facts {
  highest(Team.all, team => played.lily(team, moment).guests.size)
}

fn top_scorers(played: Game, moment: Beat) -> Facts {
  highest(Team.all, team => played.lily(team, moment).points())
}

fn suspects(played: Game, clue: Clue) -> Facts {
  highest(rivals_in(played), team => clue.reading(played, team))
}

fn out_of_food(played: Game) -> List<Team> {
  rivals_in(played).filter(team => played.lily(team, :dawn).gold.count(:halo) == 0)
}

fn team_sheet_facts(played: Game) -> Facts {
  hottest = highest(Team.all, team => played.lily(team, :sunset).heat)
  rival = played.pick.challenger?.team else return hottest
  Facts {
    numbers: hottest.numbers + [played.lily(rival, :sunset).heat],
    teams: Team.all.filter(team => team == rival or hottest.teams.has(team)),
  }
}

fn leg_facts(played: Game, moment: Beat) -> Facts {
  leg = Int(moment) - Int(Beat.near_leg)
  var landed = 0, fallen = 0
  for team in Team.all {
    for seat, guest in played.lily(team, :full_time).guests {
      if guest == :scored and seat % 3 == leg { landed += 1 }
      if guest == :ditched(leg) { fallen += 1 }
    }
  }

  var facts = top_scorers(played, moment)
  if fallen > 0 { facts.numbers.insert(0, fallen) }
  facts.numbers.insert(0, landed)
  facts
}

fn due_from_jacana(played: Game, moment: Beat) -> Facts {
  pick = played.pick
  own = played.lily(pick.team, moment)
  match moment {
    :afternoon | :take_off => just([pick.pond.swarm])
    :sunset => team_sheet_facts(played)
    :opening => Facts { numbers: [pick.heat].filter(heat => heat > 0), teams: [pick.team] }
    :first_wave | :second_wave | :third_wave | :reopening => fullest(played, moment)
    :rush => just([pick.pond.swarm - 3 * (pick.pond.swarm / 6)])
    :lock => fullest(played, :third_wave)
    :supper => just(
      [own.guests.size].filter(count => count > 0)
        + [60 + pick.roots[Int(pick.team)] - 4 * pick.heat]
    )
    :midnight => suspects(played, :sag)
    :small_hours => suspects(played, :rustles)
    :chill => Facts {
      numbers: [26],
      teams: Team.all.filter(team => pick.pond.low + played.lily(team, moment).heat < 26),
    }
    :dawn => just([own.gold.count(:halo), own.guests.size])
    :noon if out_of_food(played).is_empty() => suspects(played, :chews)
    :noon => Facts { teams: out_of_food(played) }
    :siesta => suspects(played, :stare)
    :pollen => just([own.guests.size, own.gold.eaten()])
    :near_leg | :middle_leg | :far_leg => leg_facts(played, moment)
    :full_time => top_scorers(played, moment)
  }
}

fn due_from_caiman(played: Game, moment: Beat) -> Facts {
  (pick, crossing) = (played.pick, played.pick.pond.crossing)
  own = played.lily(pick.team, moment)
  match moment {
    :afternoon if pick.roots == [0; 5] => just([60])
    :afternoon => just([60, own.gold.count(:halo)])
    :sunset => Facts { numbers: [pick.heat], teams: [pick.team] }
    :first_wave | :second_wave | :third_wave => just([own.guests.size, own.gold.count(:burned)])
    :rush | :reopening => just([own.guests.size])
    :supper => just([crossing, crossing + 2])
    :chill => just([own.gold.count(:shivered)].filter(count => count > 0))

    // The last to arrive is never better fed than another.
    :dawn if not own.guests.is_empty() =>
      just([own.gold.count(:belly(own.guests.size - 1)), crossing + 2])
    :take_off => just([crossing, crossing + 1, crossing + 2])
    :near_leg | :middle_leg | :far_leg => {
      aloft = own.guests.size - own.points() - own.ditched()
      just([own.points()] + [aloft].filter(count => count > 0))
    }
    :full_time => {
      packed = fullest(played, :lock)
      beaten = packed.teams.filter(team => not played.champions().has(team))
      if beaten.is_empty() { Facts {} } else { Facts { ..packed, teams: beaten } }
    }
    else => Facts {}
  }
}

test "in every game, the commentators give just the right figures and teams at every beat" {
  for pick in every_pick() {
    played = Game(pick)
    for moment in Beat.all {
      said = call_at(played, moment)
      expect facts_in(said.jacana) == due_from_jacana(played, moment)
      expect facts_in(said.caiman) == due_from_caiman(played, moment)
      expect facts_in(said.headline)
        == (if moment == :chill { just([pick.pond.low]) } else { Facts {} })
    }
  }
}

test "in every game, a lead is called as shared, kept or taken just when it is" {
  for pick in every_pick() {
    played = Game(pick)
    for counts in [
      [Beat.first_wave, :second_wave, :third_wave],
      [Beat.near_leg, :middle_leg, :far_leg],
    ] {
      var earlier = List<Team>()
      for moment in counts {
        words = call_at(played, moment).jacana
        ahead = teams_in(words)
        expect words.contains("share the lead") == (ahead.size > 1)
        expect words.contains("stay in front") == (ahead.size == 1 and ahead == earlier)
        expect words.contains("take the lead") == (ahead.size == 1 and ahead != earlier)
        earlier = ahead
      }
    }

    verb = if played.champions().size == 1 { " win " } else { " share " }
    expect call_at(played, :full_time).jacana.contains("{verb}{pick.pond.title}")
  }
}

test "in every game, what's said of hunger and cold is so" {
  for pick in every_pick() {
    played = Game(pick)
    is_bare = played.lily(pick.team, :dawn).gold.count(:halo) == 0
    expect call_at(played, :dawn).headline.contains("BARE") == is_bare
    expect call_at(played, :noon).headline.contains("STILL CHEWING")
      == out_of_food(played).is_empty()

    cold = teams_in(call_at(played, :chill).jacana)
    for team in Team.all {
      host = played.lily(team, :chill)
      expect (host.gold.count(:shivered) > 0) == (cold.has(team) and not host.guests.is_empty())
    }
  }
}

test "in every game, the camera only closes in on a rival that's being talked about" {
  for pick in every_pick() {
    played = Game(pick)
    for moment in Beat.all {
      said = call_at(played, moment)
      match moment {
        :opening | :supper | :dawn | :pollen => { expect said.focus == pick.team }
        :midnight | :small_hours | :noon | :siesta => {
          expect said.focus is some(team) and teams_in(said.jacana).has(team)
        }
        else => { expect said.focus is none }
      }
    }
  }
}
