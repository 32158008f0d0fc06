// A lily's food for each guest, as far as the audience can know it.
import ./beat { Beat, meals }
import ./game { Game, catch_never_shrinks, follows_timetable, only_burns_at_dusk }
import ./gold { every_tile_is_counted_once }
import ./pond { Pond, Team }
import ./rulebook { is_secret_at, look_alike }
import ./secrets { is_catch_secret }

// The near, middle and far flowers are numbered from 0.
const middle_flower = 1

// A figure is in tenths of a tile.
pub type Ration = secret | no_guests | tenths(Int)

pub fn ration_at(game: Game, team: Team, beat: Beat) -> Ration {
  spec mouths = game.lily(team, beat).guests.size
  claim (result == :secret) == (team != game.pick.team and is_secret_at(beat))
  claim result == :secret or (result == :no_guests) == (mouths == 0)
  claim if result is :tenths(tenths) {
    tenths * mouths <= 10 * rulebook.food(game, team, beat) < (tenths + 1) * mouths
  }

  if not beat.is_before(:take_off) {
    proof catch_never_shrinks(game, team, :take_off, beat)
  }

  // A rival's halo is known, so its ration would tell how many guests share it.
  if is_catch_secret(game, team, beat) { return :secret }

  lily = game.lily(team, if beat.is_before(:take_off) { beat } else { :take_off })
  guests = lily.guests.size
  if guests == 0 { return :no_guests }
  appetite = guests * meals.count(meal => beat.is_before(meal))
  food = lily.gold.eaten() + min(lily.gold.count(:halo), appetite)
  :tenths(10 * food / guests)
}

pub fn Ration.is_short(self, pond: Pond) -> Bool {
  self is :tenths(tenths) and tenths < 10 * pond.fare(middle_flower)
}

// Rounding down never makes a ration short, and neither a dash nor a secret is marked.
pub proof fn short_means_below_the_middle_fare(game: Game, team: Team, beat: Beat) {
  spec ration = ration_at(game, team, beat)
  spec needed = game.lily(team, beat).guests.size * (game.pick.pond.crossing + 1)
  claim ration.is_short(game.pick.pond)
    == (ration is :tenths(_) and rulebook.food(game, team, beat) < needed)
}

pub proof fn rations_keep_the_secret(one: Game, other: Game, team: Team, beat: Beat) {
  require look_alike(one, other) and beat.is_before(:reopening)
  claim ration_at(one, team, beat) == ration_at(other, team, beat)

  if beat.is_before(:rush) {
    only_burns_at_dusk(one, team, beat)
    only_burns_at_dusk(other, team, beat)
  }
}

// A ration doesn't promise food that's never served. Once the rush is in, the guests lose none of
// it before take-off, except what they shiver away.
pub proof fn only_the_cold_takes_food(game: Game, team: Team, beat: Beat) {
  require Beat.rush.is_before(beat)

  spec before = game.lily(team, beat.previous()).gold
  spec after = game.lily(team, beat).gold
  claim rulebook.food(game, team, beat)
    == rulebook.food(game, team, beat.previous())
      - (after.count(:shivered) - before.count(:shivered))

  follows_timetable(game, team, beat)
  every_tile_is_counted_once(before)
  every_tile_is_counted_once(after)
}
