// A lily's food for each guest, as far as the audience can know it.
import ./beat { Beat }
import ./game { Game }
import ./pond { Pond, Team }

const meals: List<Beat> = [:supper, :midnight, :small_hours, :dawn, :noon, :siesta]
const middle_leg = 1

// A figure is in tenths of a tile.
pub type Ration = secret | no_guests | tenths(Int)

pub fn ration_at(game: Game, team: Team, beat: Beat) -> Ration {
  // A rival's halo is known, so its ration would tell how many guests share it.
  if beat.hides_catches() and team != game.pick.team { return :secret }

  lily = game.lily(team, if beat.is_before(:take_off) { beat } else { :take_off })
  guests = lily.guests.size
  if guests == 0 { return :no_guests }
  appetite = guests * meals.count(meal => beat.is_before(meal))
  food = lily.gold.eaten() + min(lily.gold.count(:store), appetite)
  :tenths(10 * food / guests)
}

pub fn Ration.is_short(self, pond: Pond) -> Bool {
  self is :tenths(tenths) and tenths < 10 * pond.fare(middle_leg)
}
