// What the player has picked, and the game that follows from it. The pick lives in the address, so
// that a reload or a shared link shows the same night, or the same round of a season.
import ./rules/address { parse_heat, parse_season }
import ./rules/game { Game, Pick }
import ./rules/lily { Heat }
import ./rules/pond { Pond, Team }
import ./rules/season { Season }
import ./scrolling/play
import ./visit

live backed = Team.from_name(visit.query("lily") else "") else :real
live season_heats = parse_season(visit.query("season") else "")

// This stands alone so that moving the heat doesn't play the finished rounds again.
live finished_heats: List<Heat>? = if @season_heats.is_empty() {
  none
} else {
  @season_heats[..@season_heats.size - 1]
}

pub live season = @finished_heats.map(heats => Season(@backed, heats))

pub live pick = if @season is some(season) and @season_heats.last() is some(heat) {
  season.pick(heat)
} else {
  Pick {
    pond: Pond.from_name(visit.query("pond") else "") else :mirror,
    team: @backed,
    heat: parse_heat(visit.query("heat") else "") else 5,
  }
}

pub live played = Game(@pick)

pub fn choose(chosen: Pick) {
  if chosen.is_in_season and @finished_heats is some(heats) {
    show_season(chosen.team, heats + [chosen.heat])
  } else {
    visit.set_query("?pond={chosen.pond.name}&lily={chosen.team.name}&heat={chosen.heat}")
  }
}

// This comes before a move to another night, so that its result doesn't show.
pub fn start_over() {
  play.pause_at(:afternoon)
  Window.focus("title")
}

pub fn start_season() { show_season(@backed, [@pick.heat]) }

pub fn start_next_round() { show_season(@backed, @season_heats + [@pick.heat]) }

pub fn leave_season() {
  choose(Pick { pond: @pick.pond, team: @backed, heat: @pick.heat })
}

fn show_season(team: Team, heats: [Heat]) {
  visit.set_query("?lily={team.name}&season={heats.map(heat => "{heat}").join("-")}")
}
