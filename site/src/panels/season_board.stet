// A season's table, with a column for each round.
import extra/data_table { Column }
import ../rules/pond { Pond, Team }
import ../rules/season_table { Entry }
import ./board { Board, TeamName, figure, heading }

pub view SeasonBoard(entries: List<Entry>, backed: Team) {
  live columns = [heading("rank", "#"), heading("team", "Team")]
    + Pond.all.map(pond => Column { ..figure(pond.name, "R{pond.round()}"), has_data: false })
    + [figure("total", "Total"), figure("ponds_won", "Won")]
  live table = data_table.table(entries, entry => "{entry.team.name}", @columns)

  <Board class="season-board">
    <data_table.Table table={@table} label="Season table" cards={false} tabindex="-1">
      view cell(entry, field) {
        if field == "team" {
          <TeamName team={entry.team} is_backed={entry.team == backed}/>
        } else if Pond.from_name(field) is some(pond) {
          if entry.points.get(Int(pond)) is some(points) {
            "{points}"
          } else {
            <span class="muted">"–"</span>
          }
        } else {
          "{@table.cell_text(entry, field)}"
        }
      }
    </data_table.Table>
  </Board>
}
