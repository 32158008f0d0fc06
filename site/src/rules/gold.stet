// A lily's energy, as gold tiles. Each tile keeps its number from dusk to full time, so that the
// picture can follow it from pile to pile.

pub const usual_halo = 60
pub const max_roots = 6

// The tiles that a lily banks in one round of a season, which join its halo for the next.
pub type Roots = Int where 0 <= it <= max_roots

// A lily starts with everything in its halo. Each guest has a belly, and the other piles are where
// energy ends up.
pub type Pile = halo | belly(seat: Int) | burned | shivered | flown | left_over

// Slot 0 is the bottom of a pile.
pub data Place { pile: Pile, slot: Int }

pub type Gold { pub readonly roots: Roots, pub readonly places: List<Place> }
  // No tile is ever made or lost.
  claim @places.size == usual_halo + @roots
  // No tile hides behind another.
  claim every a in 0..@places.size {
    every b in 0..@places.size { a == b or @places[a] != @places[b] }
  }
  // No tile floats above its pile.
  claim every place in @places { 0 <= place.slot < height(@places, place.pile) }
  // No pile has a gap.
  claim every pile: Pile {
    every slot in 0..height(@places, pile) { @places.has(Place { pile, slot }) }
  }

fn height(places: [Place], pile: Pile) -> Int { places.count(place => place.pile == pile) }

pub fn Gold.new(roots: Roots) -> Gold {
  claim result.roots == roots
  claim every place in result.places { place.pile == :halo }
  claim every pile: Pile {
    result.count(pile) == (if pile == :halo { 60 + roots } else { 0 })
  }

  Gold { roots, places: List.filled_by(usual_halo + roots, slot => Place { pile: :halo, slot }) }
}

pub fn Gold.count(self, pile: Pile) -> Int { height(@places, pile) }

// Counts the tiles in all of the guests' bellies.
pub fn Gold.eaten(self) -> Int { @places.count(place => place.pile is :belly(_)) }

// Moves the top tile of one pile to the top of another, if there is such a tile.
fn Gold.move_one(edit self, from: Pile, to: Pile) {
  require from != to
  claim @roots == old @roots and only_moved(old @places, @places, from, to)
  claim is_transfer(old self, self, min(1, old @count(from)), from, to)

  top = Place { pile: from, slot: @count(from) - 1 }
  tile = @places.find(top) else return
  @places[tile] = Place { pile: to, slot: @count(to) }
}

// Moves `amount` tiles, or as many as the pile has. Energy only flows one way, so no tile goes back
// to the halo, passes between beetles or leaves a chart.
pub fn Gold.move(edit self, amount: Int, from: Pile, to: Pile) {
  proved require to != :halo and (from == :halo or (from is :belly(_) and to is not :belly(_)))
  claim @roots == old @roots and only_moved(old @places, @places, from, to)
  claim is_transfer(old self, self, min(max(amount, 0), old @count(from)), from, to)

  for done in 0..amount {
    invariant is_transfer(old self, self, min(done, old @count(from)), from, to)

    @move_one(from, to)
  }
}

// One pile is lower by `amount`, another is higher by as much, and the rest are as they were.
pub spec fn is_transfer(before: Gold, after: Gold, amount: Int, from: Pile, to: Pile) -> Bool {
  after.count(from) == before.count(from) - amount
    and after.count(to) == before.count(to) + amount
    and every pile: Pile {
      pile == from or pile == to or after.count(pile) == before.count(pile)
    }
}

spec fn only_moved(before: [Place], after: [Place], from: Pile, to: Pile) -> Bool {
  before.size == after.size and every tile in 0..before.size {
    after[tile] == before[tile] or (before[tile].pile == from and after[tile].pile == to)
  }
}

pub proof fn every_tile_is_counted_once(gold: Gold) {
  claim gold.count(:halo)
      + gold.eaten()
      + gold.count(:burned)
      + gold.count(:shivered)
      + gold.count(:flown)
      + gold.count(:left_over)
    == 60 + gold.roots
}
