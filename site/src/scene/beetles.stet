import ../rules/game { Game }
import ../rules/playhead { Playhead }
import ../rules/pond { Team }
import ./flights { Pose, pose_at }

pub view Beetles(game: Game, now: Playhead) {
  for team in Team.all {
    host = game.lily(team, now.beat)
    <g
      class="guests team-{team.name}"
      class.dusted={host.bloom is :ripe | :pink}
      style.color={team.color}
    >
      for seat in 0..game.lily(team, now.beat.next()).guests.size {
        pose = pose_at(game, now, team, seat) else continue
        if pose.scale == 0.0 { continue }
        guest = host.guests.get(seat) else :inside
        <g
          class="beetle"
          class.outside={guest != :inside or pose.is_flying}
          class.scored={guest == :scored}
          class.ditched={guest is :ditched(_)}
          transform="translate({pose.at.x} {pose.at.y}) scale({pose.scale})"
        >
          if guest is :ditched(_) { <ellipse class="splash" cy="1" rx="14" ry="8"/> }
          if guest == :scored {
            <ellipse class="backing" rx="7.5" ry="10" transform="rotate({pose.angle})"/>
          }
          <g transform="rotate({pose.angle})"><Body is_flying={pose.is_flying}/></g>
        </g>
      }
    </g>
  }
}

// It faces up, and its back has room for six gold tiles.
view Body(is_flying: Bool) {
  if is_flying {
    <path class="wings" d="M-3 -3L-11 -5L-13 -1L-4 2ZM3 -3L11 -5L13 -1L4 2Z"/>
  }
  <path class="legs" d="M-7 -5L0 0L7 -5M-7.5 1H7.5M-6.5 7.5L0 1L6.5 7.5M-3 -10.5L0 -7L3 -10.5"/>
  <path class="shell" d="M-4.2 -3.2H4.2L5 2L3.8 7L0 8.5L-3.8 7L-5 2Z"/>
  <path class="collar" d="M-2 -8H2L4.2 -3.6H-4.2Z"/>
  <path class="legs" d="M0 -3V8"/>
}
