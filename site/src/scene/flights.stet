// Where each beetle is drawn. It has a perch at every beat, and flies from one to the next.
import math { pi }
import ../rules/beat { Beat }
import ../rules/game { Game }
import ../rules/lily { Guest, last_leg }
import ../rules/playhead { Playhead }
import ../rules/pond { Team }
import ../rules/secrets { is_beetle_out_of_sight }
import ./geometry { Curve, Point, ease, huddle, mix, point, scatter, spiral }
import ./layout { berth, chamber, fresh_flowers, width }
import ./petals { petal_share, progress_behind_petals }

const flying_scale = 1.7
const landed_scale = 1.35

// Beetles that fail the first leg come down near home, and the others come down together.
const home_splashes = [
  point(296.0, 346.0), point(448.0, 394.0), point(600.0, 418.0), point(752.0, 394.0),
  point(904.0, 346.0),
]

const far_splashes = [point(440.0, 298.0), point(758.0, 288.0)]

// A scale of 0 is a beetle that has burrowed out of sight, or is behind a rival's petals.
pub data Pose { at: Point, angle: F64, scale: F64, is_flying: Bool = false }

// This is none until the beetle sets out from the forest.
pub fn pose_at(game: Game, now: Playhead, team: Team, seat: Int) -> Pose? {
  to = try perch(game, now.beat.next(), team, seat)
  start = 0.4 * scatter(seed(team, seat))
  share = ease(progress_behind_petals(now), start, start + 0.6)
  from = perch(game, now.beat, team, seat) else {
    return if share == 0.0 { none } else { fly(in_forest(now.beat.next(), team, seat), to, share) }
  }

  // Each beetle moves in its own time, except that the petals cover them all together, and later
  // uncover those that hadn't burrowed.
  match now.beat.next() {
    :lock => fly(from, to, petal_share(now.progress))
    :reopening if not is_beetle_out_of_sight(game, team, :rush, seat) =>
      fly(to, from, 1.0 - petal_share(now.progress))
    else => fly(from, to, share)
  }
}

fn seed(team: Team, seat: Int) -> Int { 100 * Int(team) + seat }

fn fly(from: Pose, to: Pose, share: F64) -> Pose {
  if share == 0.0 { return from }
  if share == 1.0 { return to }
  if from.at == to.at {
    return Pose { ..to, scale: mix(from.scale, to.scale, share.powi(4)) }
  }

  lift = point(0.0, -0.22 * (to.at - from.at).length())
  path = Curve { from: from.at, bend: from.at.toward(to.at, 0.6) + lift, to: to.at }
  steering = min(1.0, 4.0 * (pi * share).sin())
  Pose {
    at: path.at(share),
    angle: mix(mix(from.angle, to.angle, share), path.heading(share), steering),
    scale: mix(from.scale, to.scale, share.powi(6)),
    is_flying: true,
  }
}

fn in_forest(wave: Beat, team: Team, seat: Int) -> Pose {
  x = if wave == :rush { width + 30.0 } else { -30.0 }
  Pose {
    at: point(x, 90.0 + 190.0 * scatter(seed(team, seat) + 50)),
    angle: 0.0,
    scale: flying_scale,
  }
}

fn perch(game: Game, moment: Beat, team: Team, seat: Int) -> Pose? {
  guest = try game.lily(team, moment).guests.get(seat)
  angle = 70.0 * scatter(seed(team, seat) + 25) - 35.0
  match guest {
    :inside => {
      at = berth(team) + chamber + spiral(seat, 9.2).flattened(0.8)
      scale = if is_beetle_out_of_sight(game, team, moment, seat) { 0.0 } else { 0.95 }
      Pose { at, angle, scale }
    }
    :flying => Pose {
      at: hovering(moment, team, seat, place_in_crowd(game, moment, team, seat).0),
      angle,
      scale: flying_scale,
      is_flying: true,
    }
    :scored => {
      (place, crowd) = place_in_crowd(game, moment, team, seat)
      fresh = fresh_flowers[last_leg(seat)]
      at = fresh.foot + chamber * fresh.scale + huddle(place, crowd, 12.0).flattened(0.8)
      Pose { at, angle, scale: landed_scale }
    }
    :ditched(leg) => {
      (place, crowd) = place_in_crowd(game, moment, team, seat)
      splash = if leg == 0 { home_splashes[Int(team)] } else { far_splashes[leg - 1] }
      Pose {
        at: splash + huddle(place, crowd, 16.0).flattened(0.5),
        angle: angle + 90.0,
        scale: landed_scale,
      }
    }
  }
}

// Beetles circle their own flower at take-off, and after that they fly as one swarm.
fn hovering(moment: Beat, team: Team, seat: Int, place: Int) -> Point {
  match moment {
    :take_off => berth(team) + point(0.0, -150.0) + spiral(seat, 22.0).flattened(0.62)
    :near_leg => point(590.0, 100.0) + spiral(place, 22.0).flattened(0.55)
    else => point(520.0, 110.0) + spiral(place, 22.0).flattened(0.62)
  }
}

// Counts the beetles that have come to the same spot: those before this one, and all of them.
fn place_in_crowd(game: Game, moment: Beat, team: Team, seat: Int) -> (Int, Int) {
  fate = game.lily(team, moment).guests[seat]
  var place = 0, crowd = 0
  for other_team in Team.all {
    if fate is :ditched(0) and other_team != team { continue }
    for other_seat, other in game.lily(other_team, moment).guests {
      if other_team == team and other_seat == seat { place = crowd }
      if other == fate and (fate != :scored or last_leg(other_seat) == last_leg(seat)) {
        crowd += 1
      }
    }
  }

  (place, crowd)
}
