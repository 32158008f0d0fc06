import ../rules/pond { Team }

// A team's name in a table.
pub view TeamName(team: Team, is_backed: Bool) {
  <span class="name" class.backed={is_backed} style.color={team.color}>{team.short_title}</span>
}
