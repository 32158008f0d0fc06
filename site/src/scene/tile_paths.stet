// Where each gold tile is drawn: in its lily's halo, on a beetle's back, in a chart, or on its way.
import math { pi }
import ../rules/account { visible_gold }
import ../rules/game { Game }
import ../rules/gold { Place, usual_halo }
import ../rules/playhead { Playhead }
import ../rules/pond { Team }
import ./camera { Camera }
import ./flights { pose_at }
import ./geometry { Curve, Point, ease, mix, point, polar, scatter }
import ./layout { Chart, halo_center }
import ./petals { progress_behind_petals }

// The edge of the picture only crops the tiles that are still in it.
pub data Tile { at: Point, angle: F64, size: F64, is_in_picture: Bool = true }

pub fn tiles_of(game: Game, now: Playhead, lens: Camera, team: Team) -> List<Tile> {
  before = visible_gold(game, team, now.beat)
  after = visible_gold(game, team, now.beat.next())
  List.filled_by(before.places.size, number => {
    (from, to) = (before.places[number], after.places[number])
    resting = tile_in(from, game, now, lens, team)
    if from == to { return resting }

    // The lower slots of a pile fill first, so that nothing lands on thin air.
    filled = before.count(to.pile)
    turn = F64(to.slot - filled + 1) / F64(after.count(to.pile) - filled)
    share = ease(progress_behind_petals(now), 0.4 * turn, 0.4 * turn + 0.6)
    travel(resting, tile_in(to, game, now, lens, team), share, drift(to, number))
  })
}

// Heat rises before it comes down on its chart.
fn drift(to: Place, number: Int) -> Point {
  sway = scatter(number) - 0.5
  match to.pile {
    :burned => point(160.0 * sway, -620.0 - 260.0 * scatter(number + 70))
    :shivered => point(160.0 * sway, -260.0)
    else => point(50.0 * sway, 0.0)
  }
}

fn travel(from: Tile, to: Tile, share: F64, detour: Point) -> Tile {
  if share == 0.0 { return from }
  if share == 1.0 { return to }
  Tile {
    at: Curve { from: from.at, bend: from.at + detour, to: to.at }.at(share),
    angle: mix(from.angle, to.angle + 360.0, share),
    size: mix(from.size, to.size, share) + 2.0 * (pi * share).sin(),
    is_in_picture: to.is_in_picture,
  }
}

fn tile_in(place: Place, game: Game, now: Playhead, lens: Camera, team: Team) -> Tile {
  if Chart.all.first_where(chart => chart.pile == place.pile) is some(chart) {
    return Tile { at: chart.slot(team, place.slot), angle: 0.0, size: 8.8, is_in_picture: false }
  }

  tile = if place.pile is :belly(seat) {
    on_back(pose_at(game, now, team, seat) else panic("a tile was eaten by nobody"), place.slot)
  } else {
    in_halo(team, place.slot)
  }

  Tile { ..tile, at: lens.project(tile.at), size: tile.size * lens.zoom }
}

fn on_back(pose: flights.Pose, slot: Int) -> Tile {
  sideways = polar(3.6 * (F64(slot % 2) - 0.5), pose.angle + 90.0)
  forward = polar(1.1 - 3.3 * F64(slot / 2), pose.angle)
  Tile {
    at: pose.at + (sideways + forward) * pose.scale,
    angle: pose.angle,
    size: 3.2 * max(pose.scale, 0.6),
  }
}

// A halo is three arcs, of 18, 20 and 22 tiles, and any roots make a crest on top. It empties from
// the outside, at both ends at once.
pub fn in_halo(team: Team, slot: Int) -> Tile {
  (arc, step) = if slot < 18 {
    (0, slot)
  } else if slot < 38 {
    (1, slot - 18)
  } else if slot < usual_halo {
    (2, slot - 38)
  } else {
    (3, slot - usual_halo)
  }

  side = if step % 2 == 0 { 1.0 } else { -1.0 }
  angle = side * (F64(step / 2) + 0.5) * 176.0 / F64(18 + 2 * arc)
  at = halo_center(team) + polar(85.0 + 13.5 * F64(arc), angle)
  Tile { at, angle: angle + 8.0 * scatter(slot) - 4.0, size: 12.4 }
}
