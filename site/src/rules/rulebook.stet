// The rules of "The game" in README.md, for the claims to hold the simulation to. None of this
// runs. Each rule compares a lily before and after something has happened to it.
import ./beat { Beat }
import ./game { Game, Pick }
import ./gold { Pile, is_transfer }
import ./lily { Bloom, Guest, Lily }
import ./pond { Pond, Team }

// What each beat does to a lily.
pub spec fn keeps_timetable(venue: Pond, moment: Beat, before: Lily, after: Lily) -> Bool {
  after.bloom == bloom_at(moment) and match moment {
    :afternoon => is_fresh(after)
    :first_wave | :second_wave | :third_wave | :rush =>
      is_burn(before, after) and after.guests.size >= before.guests.size
    :supper | :midnight | :small_hours | :dawn | :noon | :siesta => is_meal(before, after)
    :chill => is_shiver(before, after, max(0, 26 - venue.low - before.heat))
    :take_off => is_take_off(before, after)
    :near_leg => is_leg(before, after, 0, venue.crossing)
    :middle_leg => is_leg(before, after, 1, 1)
    :far_leg => is_leg(before, after, 2, 1)
    :full_time => is_finish(before, after)
    :sunset | :opening | :lock | :pollen | :reopening => is_still(before, after)
  }
}

pub spec fn bloom_at(moment: Beat) -> Bloom {
  if moment.is_before(:opening) { return :bud }
  if moment.is_before(:lock) { return :white }
  if moment.is_before(:pollen) { return :shut }
  if moment == :pollen { :ripe } else { :pink }
}

pub spec fn is_fresh(host: Lily) -> Bool {
  host.guests.is_empty() and every pile: Pile {
    host.gold.count(pile) == (if pile == :halo { 60 + host.gold.roots } else { 0 })
  }
}

pub spec fn fuel(host: Lily, seat: Int) -> Int {
  if 0 <= seat < host.guests.size { host.gold.count(:belly(seat)) } else { 0 }
}

spec fn gain(before: Lily, after: Lily, pile: Pile) -> Int {
  after.gold.count(pile) - before.gold.count(pile)
}

// A lily burns as many tiles as its heat, or all that it has.
pub spec fn is_burn(before: Lily, after: Lily) -> Bool {
  is_transfer(before.gold, after.gold, min(before.heat, before.gold.count(:halo)), :halo, :burned)
}

// Each guest gets one tile, in the order that they arrived, while the tiles last.
pub spec fn is_meal(before: Lily, after: Lily) -> Bool {
  has_served(before, after, min(before.guests.size, before.gold.count(:halo)))
}

pub spec fn has_served(before: Lily, after: Lily, served: Int) -> Bool {
  after.guests == before.guests and every pile: Pile {
    gain(before, after, pile) == match pile {
      :halo => -served
      :belly(seat) if 0 <= seat < served => 1
      else => 0
    }
  }
}

pub type Payers = everyone | fliers

// A guest who is charged gives up the cost, or all that it has.
spec fn payment(host: Lily, seat: Int, charged: Payers, cost: Int) -> Int {
  is_charged = charged == :everyone or host.guests.get(seat) == :flying
  if is_charged { min(max(cost, 0), fuel(host, seat)) } else { 0 }
}

// The guests in the first `seats` have made their payments to one pile, and nothing else has moved.
pub spec fn have_paid(
  before: Lily,
  after: Lily,
  seats: Int,
  charged: Payers,
  cost: Int,
  to: Pile,
) -> Bool {
  gain(before, after, to) == range_list(0, seats).sum(seat => payment(before, seat, charged, cost))
    and every pile: Pile {
      pile == to
        or gain(before, after, pile) == match pile {
          :belly(seat) if seat < seats => -payment(before, seat, charged, cost)
          else => 0
        }
    }
}

pub spec fn is_shiver(before: Lily, after: Lily, cost: Int) -> Bool {
  after.guests == before.guests
    and have_paid(before, after, before.guests.size, :everyone, cost, :shivered)
}

pub spec fn is_take_off(before: Lily, after: Lily) -> Bool {
  after.gold == before.gold
    and after.guests.size == before.guests.size
    and every seat, guest in before.guests {
      after.guests[seat] == (if guest == :inside { :flying } else { guest })
    }
}

pub spec fn is_leg(before: Lily, after: Lily, leg: Int, cost: Int) -> Bool {
  have_paid(before, after, before.guests.size, :fliers, cost, :flown)
    and after.guests.size == before.guests.size
    and every seat, guest in before.guests {
      has_flown(guest, after.guests[seat], seat, fuel(before, seat) >= cost, leg)
    }
}

// Those who are in the air ditch if they can't pay, and score if it's their turn to land.
pub spec fn has_flown(before: Guest, after: Guest, seat: Int, can_pay: Bool, leg: Int) -> Bool {
  if before != :flying { return after == before }
  if not can_pay { return after is :ditched(at) and at == leg }
  after == (if seat % 3 == leg { :scored } else { :flying })
}

// All that's still in the halo or in a beetle is left over.
pub spec fn is_finish(before: Lily, after: Lily) -> Bool {
  after.guests == before.guests and every pile: Pile {
    match pile {
      :halo | :belly(_) => after.gold.count(pile) == 0
      :burned | :shivered | :flown => gain(before, after, pile) == 0
      :left_over => true
    }
  }
}

// Up to 6 of the tiles that are still in the halo, in each of a season's first four rounds.
pub spec fn banked(played: Game, team: Team) -> Int {
  in_halo = played.lily(team, :far_leg).gold.count(:halo)
  if played.pick.is_in_season and Int(played.pick.pond) < 4 { min(in_halo, 6) } else { 0 }
}

// The tiles in a lily's beetles, and as many from its halo as they can still eat. From take-off,
// it's what they set out with.
pub spec fn food(played: Game, team: Team, moment: Beat) -> Int {
  host = played.lily(team, if moment.minutes() < (24 + 19) * 60 { moment } else { :take_off })
  meals_to_come = [22 * 60, 24 * 60, 26 * 60, 30 * 60, 36 * 60, 39 * 60 + 30].count(
    time => moment.minutes() < time
  )
  host.gold.places.count(place => place.pile is :belly(_))
    + min(host.gold.count(:halo), host.guests.size * meals_to_come)
}

pub spec fn is_still(before: Lily, after: Lily) -> Bool {
  after.gold == before.gold and after.guests == before.guests
}

// The waves are numbered from 0, and the lists have each team's catch before and after this one.
pub spec fn is_wave(pick: Pick, wave: Int, before: [Int], after: [Int]) -> Bool {
  if wave < 3 {
    is_shared_out(pick, pick.pond.swarm / 6, false, before, after)
  } else {
    is_shared_out(pick, pick.pond.swarm - before.sum(), true, before, after)
  }
}

// All of a wave has landed, and the last into each flower wouldn't rather be the next into another.
// Only one sharing is like that, and choosing one at a time leads to it.
pub spec fn is_shared_out(
  pick: Pick,
  size: Int,
  is_from_right: Bool,
  before: [Int],
  after: [Int],
) -> Bool {
  before.size == 5
    and after.size == 5
    and after.sum() == before.sum() + size
    and (every at in 0..5 { after[at] >= before[at] })
    and every host: Team {
      every other: Team {
        other == host
          or after[Int(host)] == before[Int(host)]
          or is_preferred(pick, is_from_right, host, after[Int(host)], other, after[Int(other)] + 1)
      }
    }
}

// Compares appeal ÷ crowd, with both sides multiplied out. A tie goes to the flower on the left.
pub spec fn is_preferred(
  pick: Pick,
  is_from_right: Bool,
  host: Team,
  crowd: Int,
  other: Team,
  other_crowd: Int,
) -> Bool {
  here = appeal(pick, is_from_right, host) * other_crowd
  there = appeal(pick, is_from_right, other) * crowd
  here > there or (here == there and Int(host) < Int(other))
}

pub spec fn appeal(pick: Pick, is_from_right: Bool, host: Team) -> Int {
  opaque

  claim result > 0

  4 + pick.heat_of(host) * pick.pond.scent + (if is_from_right { Int(host) } else { 4 - Int(host) })
}

// A rival's catch is secret after the count at 20:00, until 18:30 on the next day.
pub spec fn is_secret_at(moment: Beat) -> Bool { 20 * 60 < moment.minutes() < (24 + 18) * 60 + 30 }

pub spec fn count_at_eight(played: Game, team: Team) -> Int {
  claim Beat.third_wave.minutes() == 20 * 60

  played.lily(team, :third_wave).guests.size
}

// Two games that the audience mustn't be able to tell apart before the reopening. They have the
// same pick, the same counts up to 20:00 and the same night for the backed lily, but each rival may
// have caught any number in the rush.
pub spec fn look_alike(one: Game, other: Game) -> Bool {
  one.pick == other.pick and every moment: Beat {
    one.lily(one.pick.team, moment) == other.lily(one.pick.team, moment) and every team: Team {
      moment.minutes() > 20 * 60
        or one.lily(team, moment).guests.size == other.lily(team, moment).guests.size
    }
  }
}
