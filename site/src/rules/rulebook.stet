// The rules of "The game" in README.md, for the claims to hold the simulation to. None of this
// runs. Each rule compares a lily before and after something has happened to it.
import ./gold { Pile, is_transfer }
import ./lily { Guest, Lily }

pub spec fn fuel(host: Lily, seat: Int) -> Int {
  if 0 <= seat < host.guests.size { host.gold.count(:belly(seat)) } else { 0 }
}

spec fn gain(before: Lily, after: Lily, pile: Pile) -> Int {
  after.gold.count(pile) - before.gold.count(pile)
}

// A lily burns as many tiles as its heat, or all that it has.
pub spec fn is_burn(before: Lily, after: Lily) -> Bool {
  is_transfer(before.gold, after.gold, min(before.heat, before.gold.count(:store)), :store, :burned)
}

// Each guest gets one tile, in the order that they arrived, while the tiles last.
pub spec fn is_meal(before: Lily, after: Lily) -> Bool {
  has_served(before, after, min(before.guests.size, before.gold.count(:store)))
}

pub spec fn has_served(before: Lily, after: Lily, served: Int) -> Bool {
  after.guests == before.guests and every pile: Pile {
    gain(before, after, pile) == match pile {
      :store => -served
      :belly(seat) if 0 <= seat < served => 1
      else => 0
    }
  }
}

pub type Payers = everyone | fliers

// A guest who is charged gives up the cost, or all that it has.
spec fn payment(host: Lily, seat: Int, charged: Payers, cost: Int) -> Int {
  is_charged = charged == :everyone or host.guests.get(seat) == :flying
  if is_charged { min(max(cost, 0), fuel(host, seat)) } else { 0 }
}

// The guests in the first `seats` have made their payments to one pile, and nothing else has moved.
pub spec fn have_paid(
  before: Lily,
  after: Lily,
  seats: Int,
  charged: Payers,
  cost: Int,
  to: Pile,
) -> Bool {
  gain(before, after, to) == range_list(0, seats).sum(seat => payment(before, seat, charged, cost))
    and every pile: Pile {
      pile == to
        or gain(before, after, pile) == match pile {
          :belly(seat) if seat < seats => -payment(before, seat, charged, cost)
          else => 0
        }
    }
}

pub spec fn is_shiver(before: Lily, after: Lily, cost: Int) -> Bool {
  after.guests == before.guests
    and have_paid(before, after, before.guests.size, :everyone, cost, :shivered)
}

pub spec fn is_take_off(before: Lily, after: Lily) -> Bool {
  after.gold == before.gold
    and after.guests.size == before.guests.size
    and every seat, guest in before.guests {
      after.guests[seat] == (if guest == :inside { :flying } else { guest })
    }
}

pub spec fn is_leg(before: Lily, after: Lily, leg: Int, cost: Int) -> Bool {
  have_paid(before, after, before.guests.size, :fliers, cost, :flown)
    and after.guests.size == before.guests.size
    and every seat, guest in before.guests {
      has_flown(guest, after.guests[seat], seat, fuel(before, seat) >= cost, leg)
    }
}

// Those who are in the air ditch if they can't pay, and score if it's their turn to land.
pub spec fn has_flown(before: Guest, after: Guest, seat: Int, can_pay: Bool, leg: Int) -> Bool {
  if before != :flying { return after == before }
  if not can_pay { return after is :ditched(at) and at == leg }
  after == (if seat % 3 == leg { :scored } else { :flying })
}

// All that's still in the halo or in a beetle is left over.
pub spec fn is_finish(before: Lily, after: Lily) -> Bool {
  after.guests == before.guests and every pile: Pile {
    match pile {
      :store | :belly(_) => after.gold.count(pile) == 0
      :burned | :shivered | :flown => gain(before, after, pile) == 0
      :spare => true
    }
  }
}

pub spec fn is_still(before: Lily, after: Lily) -> Bool {
  after.gold == before.gold and after.guests == before.guests
}
