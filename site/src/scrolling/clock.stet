// The scroll bar is the only clock. Play and the time slider work by moving it.
import ../rules/beat { Beat }
import ../rules/playhead { Playhead, playhead_at, resting_position }
import ./track { Track, after_resize, measure, top_position }

// The position that the page last scrolled itself to, and the track as that left it. The scroll bar
// only stops at whole pixels, so that pixel stands for the exact position that was meant.
pub data Move { track: Track, position: F64 }

pub var position = top_position
pub var last_move: Move? = none
var wants_less_motion = false

pub live now = if @wants_less_motion {
  Playhead { beat: @reported }
} else {
  playhead_at(@position)
}

pub live reported = playhead_at(@position).beat

task follow_scroll_bar {
  loop {
    catch_up()
    @wants_less_motion = Window.matches_media("(prefers-reduced-motion: reduce)")
    await Window.wait_for(["scroll", "resize"])
  }
}

// The position follows the scroll bar, unless the window has changed size. Then the same pixels
// would be another moment, so the scroll bar follows the position.
pub fn catch_up() {
  track = measure() else return
  latest = @last_move else Move { track, position: track.position() }
  @last_move = latest
  if after_resize(@position, latest.track, track) is some(target) {
    move_to(target)
  } else {
    @position = if track == latest.track { latest.position } else { track.position() }
  }
}

pub fn move_to(target: F64) {
  // The scroll event comes a frame later, which is long enough to give away a new game's result.
  @position = target
  (measure() else return).scroll_to(target)
  @last_move = Move { track: measure() else return, position: target }
}

pub fn go_to(moment: Beat) {
  move_to(if moment == :afternoon { top_position } else { resting_position(moment) })
}

// The match report has to be drawn before there's room to scroll through it. So this shows a
// position without scrolling, and gives the track that's then there.
pub fn draw_at(target: F64) -> Track? {
  @position = target
  await next_draw()
  measure()
}
