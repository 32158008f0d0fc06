// One lily over two nights: its flower, its guests and its gold.
import ./gold { Gold, Pile, Roots }
import ./rulebook

pub const max_heat = 10
pub const leg_count = 3

// How many tiles a lily burns for each wave of beetles.
pub type Heat = Int where 0 <= it <= max_heat

// A ripe flower is still closed, and has dusted its guests with pollen.
pub table Bloom | is_closed: Bool {
  bud           | true
  white         | false
  shut          | true
  ripe          | true
  pink          | false
}

pub type Guest = inside | flying | scored | ditched(leg: Int)

pub type Event =
  | rest
  | open
  | lure(arrivals: Int)
  | shut
  | feed
  | chill(cost: Int)
  | ripen
  | reopen
  | release
  | fly(leg: Int, cost: Int)
  | finish

// A guest's position in `guests` is its seat.
pub type Lily {
  pub readonly heat: Heat,
  pub readonly bloom: Bloom,
  pub readonly guests: List<Guest>,
  pub readonly gold: Gold,
}
  // Until the flower has reopened pink, every beetle that came in is still there.
  claim @bloom == :pink or every guest in @guests { guest == :inside }
  // No tile is eaten by a beetle that isn't there.
  claim every seat: Int { 0 <= seat < @guests.size or @gold.count(:belly(seat)) == 0 }

pub fn Lily.new(heat: Heat, roots: Roots) -> Lily {
  Lily { heat, bloom: :bud, guests: [], gold: Gold(roots) }
}

pub fn Lily.points(self) -> Int { @guests.count(guest => guest == :scored) }
pub fn Lily.flying(self) -> Int { @guests.count(guest => guest == :flying) }
pub fn Lily.ditched(self) -> Int { @guests.count(guest => guest is :ditched(_)) }

// Each leg of the last flight ends at a fresh white flower, and the guests take turns to pick one.
pub fn last_leg(seat: Int) -> Int { seat % leg_count }

// This is the only way to change a lily. An event that doesn't suit the flower does nothing, so the
// claims hold for events in any order.
pub fn Lily.play(edit self, event: Event) {
  // Nobody gets in or out unless the flower is open both before and after.
  claim if (old @bloom).is_closed or @bloom.is_closed { @guests == old @guests }
  claim @guests.size >= old @guests.size

  // A flower only turns pink after it has shed its pollen, and then it takes no new guests.
  claim if @bloom == :pink {
    old @bloom is :ripe | :pink and @guests.size == old @guests.size
  }

  // A beetle scores only by finishing the leg that ends at its own white flower.
  claim every seat in 0..@guests.size {
    if @guests[seat] == :scored and (old @guests).get(seat) != :scored {
      (old @guests).get(seat) == :flying and event is :fly(leg, _) and leg == last_leg(seat)
    }
  }

  // Each event moves just the tiles and the beetles that its rule says.
  claim @heat == old @heat and @gold.roots == old @gold.roots
  claim match (event, old @bloom) {
    (:lure(arrivals), :white) =>
      rulebook.is_burn(old self, self) and @guests.size == old @guests.size + max(arrivals, 0)
    (:feed, :shut) => rulebook.is_meal(old self, self)
    (:chill(cost), :shut) => rulebook.is_shiver(old self, self, cost)
    (:release, :pink) => rulebook.is_take_off(old self, self)
    (:fly(leg, cost), :pink) => rulebook.is_leg(old self, self, leg, cost)
    (:finish, :pink) => rulebook.is_finish(old self, self)
    else => rulebook.is_still(old self, self)
  }

  match (event, @bloom) {
    (:open, :bud) => @bloom = :white
    (:lure(arrivals), :white) => @lure(arrivals)
    (:shut, :white) => @bloom = :shut
    (:feed, :shut) => @feed()
    (:chill(cost), :shut) => @take_from_bellies(cost, :shivered)
    (:ripen, :shut) => @bloom = :ripe
    (:reopen, :ripe) => @bloom = :pink
    (:release, :pink) =>
      @guests = @guests.map(guest => if guest == :inside { :flying } else { guest })
    (:fly(leg, cost), :pink) => @fly(leg, cost)
    (:finish, :pink) => @finish()
    else => return
  }
}

fn Lily.lure(edit self, arrivals: Int) {
  @gold.move(@heat, :halo, :burned)
  for _ in 0..arrivals { @guests.push(:inside) }
}

// The first to arrive are the first to be served.
fn Lily.feed(edit self) {
  claim rulebook.is_meal(old self, self)

  for seat in 0..@guests.size {
    invariant rulebook.has_served(old self, self, min(seat, old @gold.count(:halo)))

    @gold.move(1, :halo, :belly(seat))
  }
}

fn Lily.take_from_bellies(edit self, amount: Int, to: Pile) {
  proved require to is :shivered | :left_over
  claim rulebook.have_paid(old self, self, @guests.size, :everyone, amount, to)

  for seat in 0..@guests.size {
    invariant rulebook.have_paid(old self, self, seat, :everyone, amount, to)

    @gold.move(amount, :belly(seat), to)
  }
}

// A beetle that can't pay for the whole leg spends what it has, and comes down in the water.
fn Lily.fly(edit self, leg: Int, cost: Int) {
  claim rulebook.is_leg(old self, self, leg, cost)

  for seat in 0..@guests.size {
    invariant rulebook.have_paid(old self, self, seat, :fliers, cost, :flown)

    // Those in earlier seats have flown the leg, and the rest are as they were.
    invariant every other, guest in old @guests {
      if other < seat {
        rulebook.has_flown(
          guest,
          @guests[other],
          other,
          rulebook.fuel(old self, other) >= cost,
          leg,
        )
      } else {
        @guests[other] == guest
      }
    }

    if @guests[seat] != :flying { continue }
    if @gold.count(:belly(seat)) < cost {
      @guests[seat] = :ditched(leg)
    } else if leg == last_leg(seat) {
      @guests[seat] = :scored
    }

    @gold.move(cost, :belly(seat), :flown)
  }
}

fn Lily.finish(edit self) {
  @gold.move(@gold.places.size, :halo, :left_over)
  @take_from_bellies(@gold.places.size, :left_over)
}
