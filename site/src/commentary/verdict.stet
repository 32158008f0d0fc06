// The match report: how the player did, and what every other heat would have done.
import ../rules/game { Game, Outcome, Pick }
import ../rules/lily { Heat, max_heat }
import ../rules/pond { Team }
import ./call { beetles, in_prose, names, tiles }

pub data WhatIf { key heat: Heat, guests: Int, points: Int, outcome: Outcome }

pub fn what_ifs(pick: Pick) -> List<WhatIf> {
  List.filled_by(max_heat + 1, heat => {
    replay = Game(Pick { ..pick, heat })
    own = replay.lily(pick.team, :full_time)
    WhatIf { heat, guests: own.guests.size, points: own.points(), outcome: replay.outcome() }
  })
}

pub fn headline(game: Game) -> Text {
  (own, pond) = (game.pick.team.title, game.pick.pond.title)

  // In a season it names the pond, since the title is another matter.
  match game.outcome() {
    :won if game.pick.is_in_season => "{own} win {pond}!"
    :drew if game.pick.is_in_season => "{own} share {pond}"
    :lost if game.pick.is_in_season => "Beaten by {names(game.champions())} on {pond}"
    :won => "{own} win!"
    :drew => "{own} share the title"
    :lost => "Beaten by {names(game.champions())}"
  }
}

pub fn crowning(champions: [Team]) -> Text {
  if champions is [champion] { return "{champion.title} are crowned champions!" }
  "{names(champions)} are crowned joint champions!"
}

pub fn summary(game: Game) -> Text {
  own = game.lily(game.pick.team, :full_time)
  (shivered, left_over) = (own.gold.count(:shivered), own.gold.count(:left_over))
  var text = "You locked in {beetles(own.guests.size)}, and {own.points()} reached a white flower."
  if own.ditched() > 0 { text.add(" {own.ditched()} ran out of fuel and swam home.") }
  if shivered > 0 { text.add(" The cold took {tiles(shivered)}.") }
  if left_over > 0 { text.add(" You had {tiles(left_over)} left over.") }
  text
}

pub fn advice(options: [WhatIf]) -> Text {
  winning = options.filter(option => option.outcome == :won).map(option => "{option.heat}")
  if winning.size == 1 {
    "Only heat {winning[0]} wins here."
  } else {
    "Heats {in_prose(winning)} win here."
  }
}
