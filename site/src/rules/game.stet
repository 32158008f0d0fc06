// A whole game is worked out at once, from the player's pick and with no luck in it. Scrolling only
// chooses which moment to look at, so going back can't disturb anything.
import ./beat { Beat }
import ./gold { Pile }
import ./lily { Event, Heat, Lily }
import ./pond { Pond, Team }
import ./rulebook { bloom_at, fuel, is_fresh, keeps_timetable }

part consequences

// Even a cold flower has some appeal.
const least_appeal = 4

pub data Pick { pond: Pond, team: Team, heat: Heat }

pub fn Pick.heat_of(self, team: Team) -> Heat {
  if team == @team { @heat } else { @pond.usual_heats[Int(team)] }
}

// `history` has each team's lily as it stands at the end of each beat.
pub type Game { pub readonly pick: Pick, history: List<List<Lily>> }
  claim @history.size == Team.all.size
  claim every life in @history { life.size == Beat.all.size and keeps_guests_locked_in(life) }
  // Every lily, backed or not, plays by the rules of this pond at its own heat.
  claim every team: Team {
    is_fair(@pick.pond, @pick.heat_of(team), @history[Int(team)])
  }

pub fn Game.new(pick: Pick) -> Game {
  claim result.pick == pick

  arrivals = share_swarm(pick)
  history = Team.all.map(team => live_through(pick.pond, pick.heat_of(team), arrivals[Int(team)]))
  Game { pick, history }
}

pub fn Game.lily(self, team: Team, beat: Beat) -> read Lily { @history[Int(team)][Int(beat)] }

// The teams with the most points at full time. Several make a draw.
pub fn Game.champions(self) -> List<Team> {
  claim every team: Team {
    result.has(team) == every other: Team { @final_points(other) <= @final_points(team) }
  }

  claim not result.is_empty()

  Team.all.filter(team => Team.all.all(other => @final_points(other) <= @final_points(team)))
}

pub fn Game.final_points(self, team: Team) -> Int { @lily(team, :full_time).points() }

pub type Outcome = won | drew | lost

pub fn Game.outcome(self) -> Outcome {
  spec own = @final_points(@pick.team)
  claim (result == :lost) == any rival: Team { @final_points(rival) > own }
  claim (result == :won) == every rival: Team { rival == @pick.team or @final_points(rival) < own }

  champions = @champions()
  if not champions.has(@pick.team) { :lost } else if champions.size == 1 { :won } else { :drew }
}

spec fn keeps_guests_locked_in(life: [Lily]) -> Bool {
  every at in 1..life.size {
    if life[at - 1].bloom.is_closed or life[at].bloom.is_closed {
      life[at].guests == life[at - 1].guests
    }
  }
}

spec fn is_fair(pond: Pond, heat: Heat, life: [Lily]) -> Bool {
  opaque

  life.size <= Beat.all.size and every at in 0..life.size {
    life[at].heat == heat and keeps_timetable(pond, Beat.all[at], life[max(at - 1, 0)], life[at])
  }
}

fn live_through(pond: Pond, heat: Heat, arrivals: [Int]) -> List<Lily> {
  claim result.size == Beat.all.size and keeps_guests_locked_in(result)
  claim is_fair(pond, heat, result)

  var lily = Lily(heat), life = List<Lily>()
  for done, beat in Beat.all {
    invariant life.size == done and is_fair(pond, heat, life) and keeps_guests_locked_in(life)
    invariant lily.heat == heat and lily.bloom == bloom_at(Beat.all[max(done - 1, 0)])
    invariant if done == 0 { is_fresh(lily) } else { lily == life[done - 1] }

    play_beat(edit lily, beat, pond, arrivals)
    life.push(lily)
  }

  life
}

fn play_beat(edit lily: Lily, beat: Beat, pond: Pond, arrivals: [Int]) {
  proved require lily.bloom == bloom_at(beat.previous()) and (beat != :afternoon or is_fresh(lily))
  claim lily.heat == old lily.heat
  claim keeps_timetable(pond, beat, old lily, lily) by { cases beat }

  lily.play(event_at(beat, pond, lily.heat, arrivals))
}

fn event_at(beat: Beat, pond: Pond, heat: Heat, arrivals: [Int]) -> Event {
  match beat {
    :afternoon | :sunset => :rest
    :opening => :open
    :first_wave => :lure(arrivals[0])
    :second_wave => :lure(arrivals[1])
    :third_wave => :lure(arrivals[2])
    :rush => :lure(arrivals[3])
    :lock => :shut
    :supper | :midnight | :small_hours | :dawn | :noon | :siesta => :feed
    :chill => :chill(pond.shiver_cost(heat))
    :pollen => :ripen
    :reopening => :reopen
    :take_off => :release
    :near_leg => :fly(0, pond.leg_cost(0))
    :middle_leg => :fly(1, pond.leg_cost(1))
    :far_leg => :fly(2, pond.leg_cost(2))
    :full_time => :finish
  }
}

// Gives each team's arrivals in each wave. Three small waves come from the left bank, and then the
// rest of the swarm rushes in from the right.
fn share_swarm(pick: Pick) -> List<List<Int>> {
  small_wave = pick.pond.swarm / 6
  sizes = [small_wave, small_wave, small_wave, pick.pond.swarm - 3 * small_wave]
  var arrivals = List.filled(Team.all.size, List.filled(sizes.size, 0))
  for wave, size in sizes {
    is_rush = wave == sizes.size - 1
    for _ in 0..size {
      host = most_tempting(pick, is_rush, arrivals)
      arrivals[Int(host)][wave] += 1
    }
  }

  arrivals
}

// A beetle likes a flower that's near and fragrant, and shares its appeal with those already there.
fn most_tempting(pick: Pick, is_from_right: Bool, arrivals: [List<Int>]) -> Team {
  var best = Team.inter, best_share = 0
  for berth, team in Team.all {
    nearness = if is_from_right { berth } else { Team.all.size - 1 - berth }
    appeal = least_appeal + nearness + pick.heat_of(team) * pick.pond.carry
    share = appeal * 1000 / (arrivals[berth].sum() + 1)
    if share > best_share { (best, best_share) = (team, share) }
  }

  best
}
