// The browser sets a slider as soon as a finger lands on it, even one that's about to scroll. This
// one waits to see which way the finger goes.
import browser

// A touch that stays within this many pixels of where it landed is a tap.
const tap_radius = 10.0

// `asked` is what the browser would have set, and is what a tap sets.
type Gesture = undecided(x: F64, y: F64, asked: Int?) | drag | swipe

pub view Slider(setting: Int, on.set: Int, ...input) {
  var gesture: Gesture? = none

  fn land(event: TouchEvent) {
    @gesture = match event.target_touches {
      [finger] => :undecided(finger.client_x, finger.client_y, none)
      else => :swipe
    }
  }

  // Which way a touch has set off, once it's too long for a tap.
  fn heading(to_x: F64, to_y: F64) -> Gesture? {
    :undecided(x, y, _) = try @gesture else return none
    (across, down) = ((to_x - x).abs(), (to_y - y).abs())
    if across * across + down * down < tap_radius * tap_radius { return none }
    if across > down { :drag } else { :swipe }
  }

  fn lift(event: TouchEvent, is_canceled: Bool) {
    if not event.target_touches.is_empty() { return }
    if @gesture.take() is some(:undecided(_, _, some(asked))) and not is_canceled { on.set(asked) }
  }

  fn follow_fingers(slider: HTMLInputElement) {
    slider.on_touchstart(event => land(event), passive: true)
    slider.on_touchend(event => lift(event, false))
    slider.on_touchcancel(event => lift(event, true))

    // A pointer's moves are heard from the first pixel, but a touch's only once the browser has
    // chosen whether to scroll. So a swipe is known as early as it can be, and a drag no sooner.
    slider.on_pointermove(event => {
      if heading(event.client_x, event.client_y) == :swipe { @gesture = :swipe }
    })

    slider.on_touchmove(event => {
      finger = event.target_touches.first() else return
      @gesture = heading(finger.client_x, finger.client_y) else return
    }, passive: true)

    // The browser has begun to scroll.
    slider.on_pointercancel(_ => if @gesture is not none { @gesture = :swipe })
  }

  // Stet puts the thumb back at `setting` afterward, before anything is drawn.
  fn ask_for(value: Int) {
    match @gesture {
      none | some(:drag) => on.set(value)
      some(:undecided(x, y, _)) => @gesture = :undecided(x, y, value)
      some(:swipe) => {}
    }
  }

  <input
    type="range"
    min="0"
    ...
    value={setting}
    on.mount={follow_fingers(element)}
    on.input={ask_for(value)}
  />
}
