// One exchange in the commentary box, and the phrases that the exchanges share.
import ../rules/beat { Beat }
import ../rules/game { Game }
import ../rules/pond { Team }

// Jacana calls the play, and Caiman is the pundit. The camera goes to `focus`.
pub data Call { headline: Text, jacana: Text, caiman: Text, focus: Team? = none }

// The teams that share the highest figure. As in football, a team takes a plural verb, so the same
// sentence suits one leader or several.
pub data Leaders { teams: List<Team>, figure: Int }

pub fn leaders(teams: [Team], measure: fn(Team) -> Int) -> Leaders {
  claim every team in teams { measure(team) <= result.figure }
  claim result.teams == teams.filter(team => measure(team) == result.figure)
  claim not result.teams.is_empty()

  figure = teams.map(team => measure(team)).max() else panic("there are no teams to compare")
  Leaders { teams: teams.filter(team => measure(team) == figure), figure }
}

pub fn fullest(game: Game, beat: Beat) -> Leaders {
  leaders(Team.all, team => game.lily(team, beat).guests.size)
}

pub fn lead_phrase(now: Leaders, earlier: Leaders) -> Text {
  if now.teams.size > 1 { return "share the lead" }
  if now.teams == earlier.teams { "stay in front" } else { "take the lead" }
}

pub fn names(teams: [Team]) -> Text { in_prose(teams.map(team => "{team.short_title}")) }

pub fn in_prose(items: [Text]) -> Text {
  if items.size < 2 { return items.join("") }
  "{items[..items.size - 1].join(", ")} and {items[items.size - 1]}"
}

pub fn beetles(count: Int) -> Text { count.with_noun("beetle", "beetles") }
pub fn tiles(count: Int) -> Text { count.with_noun("tile", "tiles") }
pub fn points(count: Int) -> Text { count.with_noun("point", "points") }

expect names([:real]) == "Real"
expect names([:inter, :real, :padfield]) == "Inter, Real and Padfield"
