// The scroll bar is the only clock. Play and the time slider work by moving it.
import page
import ./rules/beat { Beat }
import ./rules/playhead { Playhead, last_position, playhead_at, resting_position }

const milliseconds_per_beat = 6000.0

// Play gives way when the page is further than this many beats from where it put it.
const interference = 0.01

var position = 0.0
var wants_less_motion = false
pub var is_playing = false

pub live now = if @wants_less_motion {
  Playhead { beat: @reported }
} else {
  playhead_at(@position)
}

pub live reported = playhead_at(@position).beat

// The first beat passes while the booth slides into view, and the rest while it sticks. All of
// these are in pixels of scrolling.
data Track { scrolled: F64, start: F64, first_beat: F64, later_beat: F64 }

fn measure() -> Track? {
  (document, track, booth) =
    (try page.rect("html"), try page.rect("#track"), try page.rect("#booth"))
  Track {
    scrolled: -document.y,
    start: max(0.0, track.y - document.y - F64(Window.size().1)),
    first_beat: booth.height,
    later_beat: (track.height - booth.height) / (last_position - 1.0),
  }
}

fn Track.position(self) -> F64 {
  traveled = max(0.0, @scrolled - @start)
  min(traveled / @first_beat, 1.0) + max(0.0, traveled - @first_beat) / @later_beat
}

// This is where the booth has slid out of view again, and the match report has taken its place.
fn Track.end(self) -> F64 { last_position + @first_beat / @later_beat }

fn Track.scroll_to(self, target: F64) {
  top = @start + min(target, 1.0) * @first_beat + max(0.0, target - 1.0) * @later_beat
  Window.scroll("html", 0, top.round().to_int_clamped())
}

task follow_scroll_bar {
  loop {
    if measure() is some(track) { @position = track.position() }
    @wants_less_motion = Window.matches_media("(prefers-reduced-motion: reduce)")
    await Window.wait_for(["scroll", "resize"])
  }
}

pub fn go_to(moment: Beat) {
  @is_playing = false

  // The scroll event comes a frame later, which is long enough to give away a new game's result.
  @position = resting_position(moment)
  if moment == :afternoon {
    Window.scroll("html", 0, 0)
  } else if measure() is some(track) {
    track.scroll_to(resting_position(moment))
  }
}

pub fn start_playing() {
  if @reported == :full_time { go_to(:afternoon) }
  @is_playing = true
}

pub fn pause() { @is_playing = false }

task play {
  run while @is_playing

  var last_frame = await Window.next_frame()
  var target = (measure() else return).position()
  loop {
    frame = await Window.next_frame()
    track = measure() else break
    if target >= track.end() or not track.position().is_near(target, interference) { break }

    // A hidden tab gets no frames, so a long gap counts as a short one.
    target += min(frame - last_frame, 250.0) / milliseconds_per_beat
    last_frame = frame
    track.scroll_to(target)
  }

  @is_playing = false
}

// Play would cancel a smooth scroll before it had gone far enough to notice.
task give_way {
  run while @is_playing

  await Window.wait_for(["wheel", "touchmove"])
  @is_playing = false
}
