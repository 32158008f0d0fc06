// The camera closes in on whichever lily the commentators are talking about.
import ../commentary/script { call_at }
import ../rules/game { Game }
import ../rules/playhead { Playhead }
import ../rules/pond { Team }
import ./geometry { Point, ease, mix, point }
import ./layout { berth, picture_height, width }

const close_up = 2.6

pub data Camera { zoom: F64, shift: Point }

pub fn Camera.project(self, at: Point) -> Point { at * @zoom + @shift }

pub fn camera_at(game: Game, now: Playhead) -> Camera {
  from = aimed_at(call_at(game, now.beat).focus)
  to = aimed_at(call_at(game, now.beat.next()).focus)
  share = ease(now.progress, 0.0, 0.55)
  Camera { zoom: mix(from.zoom, to.zoom, share), shift: from.shift.toward(to.shift, share) }
}

// It stops short of showing anything past the picture's edges.
fn aimed_at(focus: Team?) -> Camera {
  team = focus else return Camera { zoom: 1.0, shift: point(0.0, 0.0) }
  centered = point(width, picture_height) / 2.0 - (berth(team) - point(0.0, 46.0)) * close_up
  limit = point(width, picture_height) * (1.0 - close_up)
  Camera {
    zoom: close_up,
    shift: point(centered.x.clamp(limit.x, 0.0), centered.y.clamp(limit.y, 0.0)),
  }
}
