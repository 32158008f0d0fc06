// The pond data that the commentators have to go on while the flowers are shut. Each reading comes
// from what's really inside, and most have some error added, which is the same at every visit.
import random
import ./beat { Beat }
import ./game { Game }
import ./pond { Team }
import ./secrets { are_catches_secret }

pub table Clue | beat: Beat   | title: Str | unit: Str {
  sag          | :midnight    | "Sag"      | " mm"
  rustles      | :small_hours | "Rustles"  | "/min"
  thermometer  | :chill       | "Inside"   | "°C"
  chews        | :noon        | "Chews"    | "/min"
  stare        | :siesta      | "Stare"    | " s"
}

pub fn Clue.reading(self, game: Game, team: Team) -> Int {
  lily = game.lily(team, @beat)
  var noise = random.new(Int(game.pick.pond) * 100 + Int(team) * 10 + Int(self))
  match self {
    :sag => 2 * lily.guests.size + noise.below(7)
    :rustles => 6 * lily.guests.size + noise.below(30)
    :thermometer => game.pick.pond.degrees_inside(lily.heat)
    :chews => tiles_served(game, team, @beat) * (8 + noise.below(5))
    :stare => lily.guests.size + 2 + noise.below(20)
  }
}

pub fn Clue.reading_text(self, game: Game, team: Team) -> Text { "{@reading(game, team)}{@unit}" }

fn tiles_served(game: Game, team: Team, meal: Beat) -> Int {
  game.lily(team, meal.previous()).gold.count(:halo) - game.lily(team, meal).gold.count(:halo)
}

// Clues stop mattering once the count is revealed.
pub fn latest_clue(beat: Beat) -> Clue? {
  if not are_catches_secret(beat) { return none }
  Clue.all.last_where(clue => not beat.is_before(clue.beat))
}

// Every clue that has been given by this beat reads the same in both games.
pub spec fn read_alike(one: Game, other: Game, beat: Beat) -> Bool {
  every clue: Clue {
    beat.is_before(clue.beat)
      or every team: Team { clue.reading(one, team) == clue.reading(other, team) }
  }
}
