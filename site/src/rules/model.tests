// A plain version of "The game" in README.md, which only keeps counters. It has its own figures and
// its own timetable, and must share no code with the simulation that it checks.
import ./beat { Beat, clock_text }
import ./game { Game, Pick }
import ./lily { Bloom, Guest, Lily }
import ./picks { every_pick }
import ./pond { Pond, Team }
import ./ration { Ration, ration_at }

data Figures { swarm: Int, low: Int, scent: Int, crossing: Int, heats: [Int; 5] }

table figures_of(venue: Pond) -> Figures {
  :mirror   => Figures { swarm: 55, low: 23, scent: 3, crossing: 2, heats: [4, 10, 7, 8, 2] }
  :frost    => Figures { swarm: 33, low: 18, scent: 3, crossing: 2, heats: [3, 10, 5, 9, 2] }
  :carnival => Figures { swarm: 62, low: 25, scent: 2, crossing: 3, heats: [4, 8, 5, 7, 0] }
  :whisper  => Figures { swarm: 27, low: 24, scent: 5, crossing: 1, heats: [5, 8, 6, 7, 4] }
  :gale     => Figures { swarm: 51, low: 22, scent: 1, crossing: 3, heats: [3, 7, 5, 6, 2] }
}

data Beetle { fate: Guest = :inside, belly: Int = 0 }

data Flower {
  heat: Int,
  bloom: Bloom = :bud,
  beetles: List<Beetle> = [],
  halo: Int = 60,
  burned: Int = 0,
  shivered: Int = 0,
  flown: Int = 0,
  left_over: Int = 0,
}

fn spend(edit from: Int, edit to: Int, amount: Int) {
  spent = min(from, amount)
  from -= spent
  to += spent
}

fn send_wave(edit flowers: List<Flower>, size: Int, scent: Int, nearness: [Int]) {
  for edit flower in flowers { spend(edit flower.halo, edit flower.burned, flower.heat) }
  appeals = List.filled_by(5, at => 4 + flowers[at].heat * scent + nearness[at])
  for _ in 0..size {
    crowds = flowers.map(flower => flower.beetles.size + 1)
    var best = 0
    for at in 1..5 {
      if appeals[at] * crowds[best] > appeals[best] * crowds[at] { best = at }
    }

    flowers[best].beetles.push(Beetle {})
  }
}

fn Flower.fly(edit self, leg: Int, cost: Int) {
  for turn, edit beetle in @beetles {
    if beetle.fate != :flying { continue }
    if beetle.belly < cost { beetle.fate = :ditched(leg) }
    if beetle.belly >= cost and turn % 3 == leg { beetle.fate = :scored }
    spend(edit beetle.belly, edit @flown, cost)
  }
}

fn Flower.reach(edit self, day: Int, clock: Str, figures: Figures) {
  match (day, clock) {
    (1, "18:30") => @bloom = :white
    (1, "21:15") => @bloom = :shut
    (1, "22:00")
      | (2, "00:00" | "02:00" | "06:00" | "12:00" | "15:30") => for edit beetle in @beetles {
        spend(edit @halo, edit beetle.belly, 1)
      }
    (2, "04:00") => for edit beetle in @beetles {
      for _ in figures.low + @heat..26 { spend(edit beetle.belly, edit @shivered, 1) }
    }
    (2, "18:00") => @bloom = :ripe
    (2, "18:30") => @bloom = :pink
    (2, "19:00") => for edit beetle in @beetles { beetle.fate = :flying }
    (2, "19:15") => @fly(0, figures.crossing)
    (2, "19:30") => @fly(1, 1)
    (2, "19:45") => @fly(2, 1)
    (2, "20:30") => {
      spend(edit @halo, edit @left_over, 66)
      for edit beetle in @beetles { spend(edit beetle.belly, edit @left_over, 66) }
    }
    else => return
  }
}

fn advance(edit flowers: List<Flower>, day: Int, clock: Str, figures: Figures) {
  if day == 1 and clock is "19:00" | "19:30" | "20:00" {
    send_wave(edit flowers, figures.swarm / 6, figures.scent, [4, 3, 2, 1, 0])
  } else if day == 1 and clock == "20:40" {
    waiting = figures.swarm - flowers.sum(flower => flower.beetles.size)
    send_wave(edit flowers, waiting, figures.scent, [0, 1, 2, 3, 4])
  } else {
    for edit flower in flowers { flower.reach(day, clock, figures) }
  }
}

// The five lilies in the afternoon.
fn line_up(pick: Pick) -> List<Flower> {
  var flowers = figures_of(pick.pond).heats.map(heat => Flower { heat })
  for at, edit flower in flowers { flower.halo += pick.roots[at] }
  if pick.challenger is some(rival) { flowers[Int(rival.team)].heat = rival.heat }
  flowers[Int(pick.team)].heat = pick.heat
  flowers
}

fn Flower.points(self) -> Int { @beetles.count(beetle => beetle.fate == :scored) }

pub data Ending { points: Int, in_halo: Int }

// How each lily stands as full time comes.
pub fn endings_of(pick: Pick) -> List<Ending> {
  var flowers = line_up(pick)
  for moment in Beat.all[..Beat.all.size - 1] {
    advance(edit flowers, 1 + moment.hour / 24, clock_text(moment.minutes()), figures_of(pick.pond))
  }

  flowers.map(flower => Ending { points: flower.points(), in_halo: flower.halo })
}

fn counters_of(real: Lily) -> Flower {
  Flower {
    heat: real.heat,
    bloom: real.bloom,
    beetles: List.filled_by(real.guests.size, seat => Beetle {
      fate: real.guests[seat],
      belly: real.gold.count(:belly(seat)),
    }),
    halo: real.gold.count(:halo),
    burned: real.gold.count(:burned),
    shivered: real.gold.count(:shivered),
    flown: real.gold.count(:flown),
    left_over: real.gold.count(:left_over),
  }
}

test "every game goes as README.md says, for every lily and beetle at every beat" {
  set_time_limit(120s)
  for pick in every_pick() {
    (played, figures) = (Game(pick), figures_of(pick.pond))
    var flowers = line_up(pick)
    for moment in Beat.all {
      advance(edit flowers, 1 + moment.hour / 24, clock_text(moment.minutes()), figures)
      for team in Team.all {
        expect counters_of(played.lily(team, moment)) == flowers[Int(team)]
      }
    }

    points = flowers.map(flower => flower.points())
    expect played.champions() == Team.all.filter(team => points[Int(team)] == points.max())
  }
}

// Serves the meals that are left to a copy of the flower, and shares out all that's then been
// eaten.
fn ration_of(take flower: Flower, meals_left: Int) -> Ration {
  if flower.beetles.is_empty() { return :no_guests }
  var food = flower.beetles.sum(beetle => beetle.belly)
  for _ in 0..meals_left { spend(edit flower.halo, edit food, flower.beetles.size) }

  var tenths = 0
  while (tenths + 1) * flower.beetles.size <= 10 * food { tenths += 1 }
  :tenths(tenths)
}

test "in every game, each ration and its mark are as README.md says, at every beat" {
  set_time_limit(120s)
  for pick in every_pick() {
    (played, figures) = (Game(pick), figures_of(pick.pond))
    var flowers = line_up(pick), rations = List<Ration>()
    var meals_left = 6, is_locked_in = false, have_set_out = false
    for moment in Beat.all {
      (day, clock) = (1 + moment.hour / 24, clock_text(moment.minutes()))
      advance(edit flowers, day, clock, figures)
      if clock is "22:00" | "00:00" | "02:00" | "06:00" | "12:00" | "15:30" { meals_left -= 1 }
      if day == 1 and clock == "20:40" { is_locked_in = true }
      if day == 2 and clock == "18:30" { is_locked_in = false }
      if not have_set_out {
        rations = flowers.map(flower => ration_of(flower, meals_left))
      }

      if day == 2 and clock == "19:00" { have_set_out = true }

      for team in Team.all {
        due = if is_locked_in and team != pick.team { Ration.secret } else { rations[Int(team)] }
        shown = ration_at(played, team, moment)
        expect shown == due
        expect shown.is_short(pick.pond)
          == (due is :tenths(tenths) and tenths / 10 < figures.crossing + 1)
      }
    }
  }
}
