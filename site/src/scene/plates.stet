// The plates at the foot of each lily. From the bottom up, they have its name, a caption, and how
// many of its beetles have ditched.
import ../commentary/call { beetles, points }
import ../rules/beat { Beat }
import ../rules/clues { Clue }
import ../rules/game { Game }
import ../rules/pond { Team }
import ./layout { berth }

pub view NamePlates(backed: Team, beat: Beat) {
  for team in Team.all {
    <Plate team={team} beat={beat} class="name-plate" class.backed={team == backed}>
      <rect x="-66" y="38" width="132" height="27" rx="2"/>
      <text y="57.5">
        if team == backed { "★ {team.short_title}" } else { "{team.short_title}" }
      </text>
    </Plate>
  }
}

pub view Captions(game: Game, beat: Beat) {
  for team in Team.all {
    words = caption(game, team, beat) else continue
    <Plate team={team} beat={beat} class="caption">
      <rect x="-52" y="12" width="104" height="26" rx="2"/>
      <text y="31">{words}</text>
    </Plate>
  }
}

// A figure for each flower: its clue, then its catch, and then its points.
fn caption(game: Game, team: Team, moment: Beat) -> Text? {
  if Clue.all.first_where(clue => clue.beat == moment) is some(clue) {
    return clue.reading_text(game, team)
  }

  lily = game.lily(team, moment)
  if moment == :reopening { return beetles(lily.guests.size) }
  if moment.is_before(:near_leg) { none } else { points(lily.points()) }
}

pub view Losses(game: Game, beat: Beat) {
  for team in Team.all {
    ditched = game.lily(team, beat).ditched()
    if ditched == 0 { continue }
    <Plate team={team} beat={beat} class="losses">
      <rect x="-56" y="-14" width="112" height="26" rx="2"/>
      <text y="5">"{ditched} ditched"</text>
    </Plate>
  }
}

// The style sheet moves the inner group, since on the outer one it would replace the transform.
view Plate(team: Team, beat: Beat, children: view(), ...g) {
  <g
    class="team-{team.name}"
    class.last-flight={not beat.is_before(:near_leg)}
    style.color={team.color}
    transform="translate({berth(team).x} {berth(team).y})"
  >
    <g ...>children()</g>
  </g>
}
