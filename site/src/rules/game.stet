// A whole game is worked out at once, from the player's pick and with no luck in it. Scrolling only
// chooses which moment to look at, so going back can't disturb anything.
import ./beat { Beat, meals }
import ./gold { Pile, Roots, max_roots, usual_halo }
import ./lily { Event, Heat, Lily }
import ./pond { Pond, Team }
import ./rulebook { bloom_at, fuel, is_fresh, keeps_timetable }
import ./swarm { are_tallies, share_swarm, tally_beats }

part consequences

pub data Challenger { team: Team, heat: Heat }

// The player chooses the first three, and a season adds the rest.
pub data Pick {
  pond: Pond,
  team: Team,
  heat: Heat,
  is_in_season: Bool = false,
  roots: [Roots; 5] = [0; 5],
  challenger: Challenger? = none,
}

pub fn Pick.roots_of(self, team: Team) -> Roots { @roots[Int(team)] }
pub fn Pick.halo_of(self, team: Team) -> Size { usual_halo + @roots_of(team) }

pub fn Pick.heat_of(self, team: Team) -> Heat {
  if team == @team { return @heat }
  if @challenger is some(rival) and rival.team == team { return rival.heat }
  @pond.usual_heats[Int(team)]
}

// `history` has each team's lily as it stands at the end of each beat.
pub type Game { pub readonly pick: Pick, history: List<List<Lily>> }
  claim @history.size == Team.all.size
  claim every life in @history { life.size == Beat.all.size and keeps_guests_locked_in(life) }
  // Every lily, backed or not, plays by the rules of this pond at its own heat and with its own
  // tiles.
  claim every team: Team {
    is_fair(@pick.pond, @pick.heat_of(team), @pick.roots_of(team), @history[Int(team)])
  }

pub fn Game.new(pick: Pick) -> Game {
  claim result.pick == pick

  // Each wave is of the right size, and its beetles are in the flowers that they like best.
  claim every wave in 0..4 {
    rulebook.is_wave(
      pick,
      wave,
      catches_at(result, tally_beats[wave]),
      catches_at(result, tally_beats[wave + 1]),
    )
  }

  play_out(pick, share_swarm(pick))
}

spec fn catches_at(game: Game, beat: Beat) -> [Int] {
  Team.all.map(team => game.lily(team, beat).guests.size)
}

fn play_out(pick: Pick, tallies: [List<Int>]) -> Game {
  proved require are_tallies(tallies)
  claim result.pick == pick
  claim every at, beat in tally_beats { catches_at(result, beat) == tallies[at] }
  claim every team: Team { result.history[Int(team)] == life_of(pick, tallies, team) }

  var history = List<List<Lily>>()
  for done, team in Team.all {
    invariant history.size == done and every berth, life in history {
      life.size == Beat.all.size
        and keeps_guests_locked_in(life)
        and is_fair(pick.pond, pick.heat_of(Team.all[berth]), pick.roots[berth], life)
        and every at, beat in tally_beats { life[Int(beat)].guests.size == tallies[at][berth] }
    }

    invariant every berth, life in history { life == life_of(pick, tallies, Team.all[berth]) }

    history.push(life_of(pick, tallies, team))
  }

  Game { pick, history }
}

fn life_of(pick: Pick, tallies: [List<Int>], team: Team) -> List<Lily> {
  proved require are_tallies(tallies)

  counts = tallies.map(catches => catches[Int(team)])
  live_through(pick.pond, pick.heat_of(team), pick.roots_of(team), counts)
}

// This plays only the backed lily, which is a fifth of the work. A season's last round needs 44.
pub fn backed_points(pick: Pick) -> Int {
  claim result == Game(pick).final_points(pick.team)

  life_of(pick, share_swarm(pick), pick.team)[Int(Beat.full_time)].points()
}

pub fn Game.lily(self, team: Team, beat: Beat) -> read Lily { @history[Int(team)][Int(beat)] }

// The teams with the most points at full time. Several make a draw.
pub fn Game.champions(self) -> List<Team> {
  claim every team: Team {
    result.has(team) == every other: Team { @final_points(other) <= @final_points(team) }
  }

  claim not result.is_empty()

  Team.all.filter(team => Team.all.all(other => @final_points(other) <= @final_points(team)))
}

pub fn Game.final_points(self, team: Team) -> Int { @lily(team, :full_time).points() }

// Full time empties the halo, so this reads it from the beat before.
pub fn Game.banked(self, team: Team) -> Roots {
  claim result == rulebook.banked(self, team)

  if not @pick.is_in_season or @pick.pond.is_last() { return 0 }
  min(max_roots, @lily(team, Beat.full_time.previous()).gold.count(:halo))
}

pub type Outcome = won | drew | lost

pub fn Game.outcome(self) -> Outcome {
  spec own = @final_points(@pick.team)
  claim (result == :lost) == any rival: Team { @final_points(rival) > own }
  claim (result == :won) == every rival: Team { rival == @pick.team or @final_points(rival) < own }

  champions = @champions()
  if not champions.has(@pick.team) { :lost } else if champions.size == 1 { :won } else { :drew }
}

spec fn keeps_guests_locked_in(life: [Lily]) -> Bool {
  every at in 1..life.size {
    if life[at - 1].bloom.is_closed or life[at].bloom.is_closed {
      life[at].guests == life[at - 1].guests
    }
  }
}

spec fn is_fair(pond: Pond, heat: Heat, roots: Roots, life: [Lily]) -> Bool {
  opaque

  life.size <= Beat.all.size and every at in 0..life.size {
    life[at].heat == heat
      and life[at].gold.roots == roots
      and keeps_timetable(pond, Beat.all[at], life[max(at - 1, 0)], life[at])
  }
}

spec fn is_growing(counts: [Int]) -> Bool {
  counts.size == 5
    and 0 == counts[0]
    and counts[0] <= counts[1] <= counts[2] <= counts[3] <= counts[4]
}

// `counts` has the lily's catch at each of the `tally_beats`.
fn live_through(pond: Pond, heat: Heat, roots: Roots, counts: [Int]) -> List<Lily> {
  proved require is_growing(counts)
  claim result.size == Beat.all.size and keeps_guests_locked_in(result)
  claim is_fair(pond, heat, roots, result)
  claim every at, beat in tally_beats { result[Int(beat)].guests.size == counts[at] }

  var lily = Lily(heat, roots), life = List<Lily>()
  for done, beat in Beat.all {
    invariant life.size == done
      and is_fair(pond, heat, roots, life)
      and keeps_guests_locked_in(life)
    invariant lily.bloom == bloom_at(Beat.all[max(done - 1, 0)])
    invariant if done == 0 { is_fresh(lily) } else { lily == life[done - 1] }
    invariant every at in 0..done { life[at].guests.size == arrived_by(Beat.all[at], counts) }

    play_beat(edit lily, beat, pond, counts)
    life.push(lily)
  }

  life
}

spec fn arrived_by(beat: Beat, counts: [Int]) -> Int {
  require counts.size == 5

  counts[min(max(Int(beat) - Int(Beat.opening), 0), 4)]
}

fn play_beat(edit lily: Lily, beat: Beat, pond: Pond, counts: [Int]) {
  proved require is_growing(counts)
  proved require lily.guests.size == arrived_by(beat.previous(), counts)
  proved require lily.bloom == bloom_at(beat.previous()) and (beat != :afternoon or is_fresh(lily))
  claim lily.heat == old lily.heat and lily.gold.roots == old lily.gold.roots
  claim lily.guests.size == arrived_by(beat, counts)
  claim keeps_timetable(pond, beat, old lily, lily)

  lily.play(event_at(beat, pond, lily.heat, counts))
}

fn event_at(beat: Beat, pond: Pond, heat: Heat, counts: [Int]) -> Event {
  match beat {
    :opening => :open
    :first_wave => :lure(counts[1] - counts[0])
    :second_wave => :lure(counts[2] - counts[1])
    :third_wave => :lure(counts[3] - counts[2])
    :rush => :lure(counts[4] - counts[3])
    :lock => :shut
    :chill => :chill(pond.shiver_cost(heat))
    :pollen => :ripen
    :reopening => :reopen
    :take_off => :release
    :near_leg => :fly(0, pond.leg_cost(0))
    :middle_leg => :fly(1, pond.leg_cost(1))
    :far_leg => :fly(2, pond.leg_cost(2))
    :full_time => :finish
    else => if meals.has(beat) { :feed } else { :rest }
  }
}
