// The whole mosaic. It keeps no state, so one game and one playhead always give the same picture.
import ../rules/game { Game }
import ../rules/playhead { Playhead }
import ./backdrop { Backdrop }
import ./beetles { Beetles }
import ./camera { camera_at }
import ./flowers { Contenders, FreshFlowers }
import ./layout { picture_height, width }
import ./light { light_at }

pub view Stage(game: Game, now: Playhead) {
  live glow = light_at(now.beat).toward(light_at(now.beat.next()), now.progress)
  live lens = camera_at(game, now)

  <svg
    class="mosaic"
    viewBox="0 0 {width} {picture_height}"
    role="img"
    aria-label="A mosaic of five giant water lilies on a pond"
  >
    <g transform="translate({@lens.shift.x} {@lens.shift.y}) scale({@lens.zoom})">
      <Backdrop light={@glow} hour={now.minutes() / 60.0}/>
      <FreshFlowers now={now}/>
      <Contenders game={game} now={now}/>
      <Beetles game={game} now={now}/>
    </g>
  </svg>
}
