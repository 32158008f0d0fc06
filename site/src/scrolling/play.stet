// Play scrolls the page by itself. All that stops it is here, and calls `pause`.
import browser
import ../keyboard { scroll_distance }
import ../rules/beat { Beat }
import ./clock
import ./track { arrow_step, measure }

const milliseconds_per_beat = 6000.0

// Play gives way when the page is further than this many pixels from where it put it.
const interference = 0.5

pub var is_playing = false

pub fn start() {
  if clock.reported == :full_time { clock.go_to(:afternoon) }
  @is_playing = true
}

fn pause() { @is_playing = false }

pub fn toggle() {
  if @is_playing { pause() } else { start() }
}

// This is how a control goes to another beat.
pub fn pause_at(moment: Beat) {
  pause()
  clock.go_to(moment)
}

// It runs until the match report is in view, or something else has moved the page.
task advance {
  run while @is_playing

  var last_frame = await Window.next_frame()
  clock.catch_up()
  clock.move_to(max(clock.position, 0.0))
  loop {
    frame = await Window.next_frame()
    clock.catch_up()
    latest = clock.last_move else break
    if latest.position >= latest.track.end() { break }
    if not (measure() else break).scrolled.is_near(latest.track.scrolled, interference) { break }

    // A hidden tab gets no frames, so a long gap counts as a short one.
    clock.move_to(latest.position + min(frame - last_frame, 250.0) / milliseconds_per_beat)
    last_frame = frame
  }

  pause()
}

task give_way {
  run while @is_playing

  // A page that's kept in memory would otherwise play on for someone who comes back to it.
  window.on_pagehide(_ => pause())
  window.on_popstate(_ => pause())

  // Play would cancel a smooth scroll before it had gone far enough to notice. So it stops at
  // whatever starts one: a scrolling key, the scroll bar, the wheel or a finger.
  window.on_keydown(event => if scroll_distance(event.key, event.shift_key) is not none { pause() })

  // The page covers the window, so only a press on the scroll bar lands on the root.
  window.on_pointerdown(event => {
    if event.target?.as<HTMLHtmlElement>() is none { return }
    pause()
    if event.button == 0 { step_for_arrow(event.client_y) }
  })

  await Window.wait_for(["wheel", "touchmove"])
  pause()
}

// Play's last move may still be on its way, and would cancel an arrow's smooth scroll. So the page
// takes that step itself. An arrow is a little taller than the scroll bar is wide.
fn step_for_arrow(pressed_at: F64) {
  (width, height) = Window.size()
  arrow_height = 1.2 * (F64(width) - (measure() else return).window_width)
  if pressed_at < arrow_height { window.scroll_by(0.0, -arrow_step) }
  if pressed_at > F64(height) - arrow_height { window.scroll_by(0.0, arrow_step) }
}
