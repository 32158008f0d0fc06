// The whole mosaic. It keeps no state, so one game and one playhead always give the same picture.
import ../rules/playhead { Playhead }
import ./backdrop { Backdrop }
import ./layout { picture_height, width }
import ./light { light_at }

pub view Stage(now: Playhead) {
  live glow = light_at(now.beat).toward(light_at(now.beat.next()), now.progress)

  <svg
    class="mosaic"
    viewBox="0 0 {width} {picture_height}"
    role="img"
    aria-label="A mosaic of five giant water lilies on a pond"
  >
    <Backdrop light={@glow} hour={now.minutes() / 60.0}/>
  </svg>
}
