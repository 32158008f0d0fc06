// The live standings. The fourth column has whatever matters just then.
import fields
import extra/data_table
import ../rules/beat { Beat, clock_text }
import ../rules/clues { latest_clue }
import ../rules/game { Game }
import ../rules/pond { Team }
import ../rules/ration { Ration, ration_at }
import ../rules/secrets { are_catches_secret, last_count }
import ../rules/standings { Standing, standings_at }
import ./board { Board, TeamName, figure, heading }

data Line {
  rank: Text,
  team: Team,
  heat: Int,
  detail: Text,
  guests: Text,
  ration: Text,
  is_short: Bool,
  points: Int,
}

Line is fields.Fields

pub view Scoreboard(game: Game, beat: Beat) {
  live lines = standings_at(game, beat).map(standing => line_for(standing, game, beat))
  live columns = [
    heading("rank", "#"), heading("team", "Team"), figure("heat", "Heat"),
    figure("detail", detail_title(beat)), figure("guests", "Beetles"), figure("ration", "Ration"),
    figure("points", "Points"),
  ]
  live table = data_table.table(@lines, line => "{line.team.name}", @columns)

  <Board class="scoreboard">
    <header><h2>"Standings"</h2><p class="basis">{basis(beat)}</p></header>
    // It never has to scroll, and a Tab stop here would turn the clock back to center it.
    <data_table.Table table={@table} label="Standings" cards={false} tabindex="-1">
      view cell(line, field) {
        if field == "team" {
          <TeamName team={line.team} is_backed={line.team == game.pick.team}/>
        } else if field == "ration" and line.is_short {
          <strong class="short">{line.ration}<span class="sr-only">" short"</span></strong>
        } else {
          "{@table.cell_text(line, field)}"
        }
      }
    </data_table.Table>
  </Board>
}

fn line_for(standing: Standing, game: Game, beat: Beat) -> Line {
  ration = ration_at(game, standing.team, beat)
  Line {
    rank: if standing.rank is some(rank) { "{rank}" } else { "?" },
    team: standing.team,
    heat: game.pick.heat_of(standing.team),
    detail: detail(standing, game, beat),
    guests: match standing.guests {
      :exactly(count) => "{count}"
      :at_least(count) => "{count} + ?"
    },
    ration: ration_text(ration),
    is_short: ration.is_short(game.pick.pond),
    points: standing.points,
  }
}

fn ration_text(ration: Ration) -> Text {
  match ration {
    :secret => "?"
    :no_guests => "–"
    :tenths(tenths) => "{tenths / 10}.{tenths % 10}"
  }
}

fn detail_title(beat: Beat) -> Text {
  if latest_clue(beat) is some(clue) { return clue.title }
  if beat.is_before(:reopening) {
    "Burned"
  } else if beat.is_before(:near_leg) {
    "Fuel"
  } else {
    "Ditched"
  }
}

fn detail(standing: Standing, game: Game, beat: Beat) -> Text {
  if latest_clue(beat) is some(clue) { return clue.reading_text(game, standing.team) }
  energy = game.lily(standing.team, beat).gold
  if beat.is_before(:reopening) { return "{energy.count(:burned)}" }
  if beat.is_before(:near_leg) { "{energy.eaten()}" } else { "{standing.ditched}" }
}

fn basis(beat: Beat) -> Text {
  if are_catches_secret(beat) {
    return "in order of the {clock_text(last_count.minutes())} count"
  }

  if beat.is_before(:near_leg) { return "by beetles, for now" }
  if beat == :full_time { "final" } else { "by points" }
}
