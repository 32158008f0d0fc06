// The broadcast's graphics: scent, clues, tallies and the winner's laurels.
import ../rules/beat { Beat }
import ../rules/clues { Clue }
import ../rules/game { Game }
import ../rules/playhead { Playhead }
import ../rules/pond { Team }
import ./geometry { Curve, ease, point, polar }
import ./layout { berth, halo_center }
import ./light { ramp }
import ./mosaic { Mosaic, blade, merged }
import ./tesserae { Tesserae }

// This is 1 from one beat to another, and fades in and out on either side.
pub fn presence(now: Playhead, first: Beat, last: Beat) -> F64 {
  if now.beat.next() == first and now.beat != first { return ease(now.progress, 0.3, 1.0) }
  if now.beat == last { return 1.0 - ease(now.progress, 0.0, 0.5) }
  if now.beat.is_before(first) or last.is_before(now.beat) { 0.0 } else { 1.0 }
}

// Each flower sends up one wisp for each step of its heat.
pub view Scent(game: Game, now: Playhead) {
  strength = presence(now, :opening, :rush)

  if strength == 0.0 { return }
  for team in Team.all {
    heat = game.pick.heat_of(team)
    <g
      class="scent team-{team.name}"
      opacity={0.6 * strength}
      stroke-dashoffset={-54.0 * now.progress}
      transform="translate({halo_center(team).x} {halo_center(team).y})"
    >
      for wisp in 0..heat {
        <path
          class="wisp"
          d="M0 -122q8 -10 0 -20{"t0 -20".repeat(1 + heat / 4)}"
          transform="rotate({9.0 * (F64(wisp) - F64(heat - 1) / 2.0)})"
        />
      }
    </g>
  }
}

// A figure for each flower: its clue, then its catch, and then its points.
fn caption(game: Game, team: Team, moment: Beat) -> Text? {
  if Clue.all.first_where(clue => clue.beat == moment) is some(clue) {
    return "{clue.reading(game, team)}{clue.unit}"
  }

  lily = game.lily(team, moment)
  if moment == :reopening { return lily.guests.size.with_noun("beetle", "beetles") }
  if moment.is_before(:near_leg) { none } else { lily.points().with_noun("point", "points") }
}

pub view Captions(game: Game, beat: Beat) {
  for team in Team.all {
    words = caption(game, team, beat) else continue
    <g
      class="caption"
      style.color={team.color}
      transform="translate({berth(team).x} {berth(team).y})"
    >
      <g><rect x="-52" y="12" width="104" height="26" rx="2"/><text y="31">{words}</text></g>
    </g>
  }
}

pub const laurel_green = ramp(0x3f9a58, 0x8fe08a, 0xe4ffd8)

// Two branches climb a circle from `start`, with a pair of leaves every `pitch` degrees.
pub fn wreath(radius: F64, start: F64, pitch: F64, pairs: Int) -> Mosaic {
  var leaves = List<Mosaic>()
  for side in [-1.0, 1.0] {
    for step in 0..pairs {
      angle = start - pitch * F64(step)
      for reach in [radius - 19.0, radius + 21.0] {
        (from, to) = (polar(radius, side * angle), polar(reach, side * (angle - 1.2 * pitch)))
        leaves.push(blade(Curve { from, bend: from.toward(to, 0.5), to }, 14.0, 2))
      }
    }
  }

  merged(leaves)
}

// A champion's empty halo is filled with laurel.
pub view Laurels(game: Game, now: Playhead) {
  live leaves = wreath(99.0, 96.0, 15.0, 6)

  strength = presence(now, :full_time, :full_time)

  if strength == 0.0 { return }
  for team in game.champions() {
    <g
      class="team-{team.name} laurels"
      opacity={strength}
      transform="translate({halo_center(team).x} {halo_center(team).y})"
    >
      <Tesserae mosaic={@leaves} colors={laurel_green}/>
    </g>
  }
}
