// The broadcast's graphics: the scent and the winners' laurels.
import ../rules/game { Game }
import ../rules/playhead { Playhead }
import ../rules/pond { Team }
import ./layout { halo_center }
import ./presence { presence }
import ./tesserae { Tesserae }
import ./wreath { laurel_green, wreath }

// Each flower sends up one wisp for each step of its heat.
pub view Scent(game: Game, now: Playhead) {
  strength = presence(now, :opening, :rush)

  if strength == 0.0 { return }
  for team in Team.all {
    heat = game.pick.heat_of(team)
    <g
      class="scent team-{team.name}"
      opacity={0.6 * strength}
      stroke-dashoffset={-54.0 * now.progress}
      transform="translate({halo_center(team).x} {halo_center(team).y})"
    >
      for wisp in 0..heat {
        <path
          class="wisp"
          d="M0 -122q8 -10 0 -20{"t0 -20".repeat(1 + heat / 4)}"
          transform="rotate({9.0 * (F64(wisp) - F64(heat - 1) / 2.0)})"
        />
      }
    </g>
  }
}

// A champion's empty halo is filled with laurel.
pub view Laurels(game: Game, now: Playhead) {
  live leaves = wreath(99.0, 96.0, 15.0, 6)

  strength = presence(now, :full_time, :full_time)

  if strength == 0.0 { return }
  for team in game.champions() {
    <g
      class="team-{team.name} laurels"
      opacity={strength}
      transform="translate({halo_center(team).x} {halo_center(team).y})"
    >
      <Tesserae mosaic={@leaves} colors={laurel_green}/>
    </g>
  }
}
