import ../rules/beat { Beat }
import ../rules/game { Pick }
import ./camera { camera_at }

fn all_tiles(played: Game, now: Playhead) -> List<Tile> {
  lens = camera_at(played, now)
  Team.all.flat_map(team => tiles_of(played, now, lens, team))
}

test "all 300 tiles are drawn at any moment" (pick: Pick, moment: Beat, step: u8) {
  tiles = all_tiles(Game(pick), Playhead { beat: moment, progress: F64(step) / 255.0 })
  expect tiles.count(tile => tile.size > 1.0 and tile.at.length().is_finite()) == 300
}

test "no tile jumps where one beat ends and the next begins" (pick: Pick, moment: Beat) {
  played = Game(pick)
  ending = all_tiles(played, Playhead { beat: moment, progress: 0.9999 })
  for number, tile in all_tiles(played, Playhead { beat: moment.next(), progress: 0.0001 }) {
    expect (tile.at - ending[number].at).length() < 0.1
  }
}

test "every tile has a place to itself in the halos, and again in the charts" (pick: Pick) {
  tiles = all_tiles(Game(pick), Playhead { beat: each(Beat.afternoon, Beat.full_time) })
  cells =
    tiles.map(tile => ((tile.at.x / 6.0).to_int_clamped(), (tile.at.y / 6.0).to_int_clamped()))
  expect Set.of(cells).size == 300
  expect tiles.all(tile => 0.0 < tile.at.x < layout.width and 0.0 < tile.at.y < layout.full_height)
}
