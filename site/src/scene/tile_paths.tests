import ../rules/beat { Beat }
import ../rules/game { Pick }
import ../rules/picks { every_pick }
import ./camera { camera_at }

fn all_tiles(played: Game, now: Playhead) -> List<Tile> {
  lens = camera_at(played, now)
  Team.all.flat_map(team => tiles_of(played, now, lens, team))
}

test "all of the tiles are drawn at any moment" (pick: Pick, moment: Beat, step: u8) {
  tiles = all_tiles(Game(pick), Playhead { beat: moment, progress: F64(step) / 255.0 })
  expect tiles.count(tile => tile.size > 1.0 and tile.at.length().is_finite())
    == 300 + pick.roots.sum()
}

test "no tile jumps where one beat ends and the next begins" (pick: Pick, moment: Beat) {
  played = Game(pick)
  ending = all_tiles(played, Playhead { beat: moment, progress: 0.9999 })
  for number, tile in all_tiles(played, Playhead { beat: moment.next(), progress: 0.0001 }) {
    expect (tile.at - ending[number].at).length() < 0.1
  }
}

test "every tile has a place to itself in the halos, and again in the charts" (pick: Pick) {
  tiles = all_tiles(Game(pick), Playhead { beat: each(Beat.afternoon, Beat.full_time) })
  cells =
    tiles.map(tile => ((tile.at.x / 6.0).to_int_clamped(), (tile.at.y / 6.0).to_int_clamped()))
  expect Set.of(cells).size == 300 + pick.roots.sum()
  expect tiles.all(tile => 0.0 < tile.at.x < layout.width and 0.0 < tile.at.y < layout.full_height)
}

test "in every game, a tile is in its own lily's halo, or on the beetle that ate it" {
  set_time_limit(120s)
  for pick in every_pick() {
    played = Game(pick)
    for moment in Beat.all {
      for team in Team.all {
        expect_tiles_with_owners(played, Playhead { beat: moment }, team)
      }
    }
  }
}

fn expect_tiles_with_owners(played: Game, now: Playhead, team: Team) {
  lens = camera_at(played, now)
  for number, tile in tiles_of(played, now, lens, team) {
    at = (tile.at - lens.shift) / lens.zoom
    place = visible_gold(played, team, now.beat).places[number]
    match place.pile {
      :halo if place.slot >= 60 => { expect 120.0 < (at - halo_center(team)).length() < 130.0 }
      :halo => { expect 80.0 < (at - halo_center(team)).length() < 120.0 }
      :belly(seat) => {
        pose = pose_at(played, now, team, seat) else panic("a guest is missing")
        expect (at - pose.at).length() < 7.0 * pose.scale
      }
      else => { expect not tile.is_in_picture }
    }
  }
}
