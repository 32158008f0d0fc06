// What the standings and the season's table share.
import extra/data_table { Column }
import ../rules/pond { Team }

// This goes round a table, and picks out the row of the backed lily.
pub view Board(children: view(), ...div) {<div class="board" ...>children()</div>}

pub view TeamName(team: Team, is_backed: Bool) {
  <span class="name" class.backed={is_backed} style.color={team.color}>{team.short_title}</span>
}

pub fn heading(field: Str, label: Str) -> Column {
  data_table.column(field, label, sortable: false)
}

pub fn figure(field: Str, label: Str) -> Column {
  Column { ..heading(field, label), numeric: true }
}
