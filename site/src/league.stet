// What the player has picked, and the game that follows from it. The pick lives in the address, so
// that a reload or a shared link shows the same night, or the same round of a season.
import ./rules/address { parse_heat, parse_season }
import ./rules/game { Game, Pick }
import ./rules/lily { Heat }
import ./rules/pond { Pond, Team }
import ./rules/season { Season }
import ./scrolling/play
import ./visit

live backed = Team.from_name(visit.query("lily") else "") else :real
live season_heats = parse_season(visit.query("season") else "")

// This stands alone so that moving the heat doesn't play the finished rounds again.
live finished_heats: List<Heat>? = if @season_heats.is_empty() {
  none
} else {
  @season_heats[..@season_heats.size - 1]
}

// This is none on a single night, and is what a view asks to choose its screen.
pub live season = @finished_heats.map(heats => Season(@backed, heats))

pub live pick = if @season is some(season) and @season_heats.last() is some(heat) {
  season.pick(heat)
} else {
  Pick {
    pond: Pond.from_name(visit.query("pond") else "") else :mirror,
    team: @backed,
    heat: parse_heat(visit.query("heat") else "") else 5,
  }
}

pub live played = Game(@pick)

// This is for the opening screen's controls, which can't be used once the night has begun.
pub fn choose(chosen: Pick) {
  if @finished_heats is some(heats) {
    visit.set_query(season_query(chosen.team, heats + [chosen.heat]))
  } else {
    visit.set_query(night_query(chosen))
  }
}

pub fn start_night(night: Pick) { start_over(night_query(night)) }
pub fn start_season() { start_over(season_query(@backed, [@pick.heat])) }

pub fn start_next_round() {
  start_over(season_query(@backed, @season_heats + [@pick.heat]))
}

pub fn leave_season() { start_night(@pick) }

// The clock goes back to 17:00 before the pick changes, or the new night's result would show.
fn start_over(query: Text) {
  play.pause_at(:afternoon)
  Window.focus("title")
  visit.set_query(query)
}

fn night_query(night: Pick) -> Text {
  "?pond={night.pond.name}&lily={night.team.name}&heat={night.heat}"
}

fn season_query(team: Team, heats: [Heat]) -> Text {
  "?lily={team.name}&season={heats.map(heat => "{heat}").join("-")}"
}
