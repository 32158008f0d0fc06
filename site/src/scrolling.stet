// The scroll bar is the only clock. Play and the time slider work by moving it.
import browser
import json { Json }
import page
import ./rules/beat { Beat }
import ./rules/playhead { Playhead, last_position, playhead_at, resting_position }
import ./visit

const milliseconds_per_beat = 6000.0

// The track is this many times as tall as the window.
pub const track_screens = 15

// Positions from here up to 0 scroll through an opening screen that's too tall for the window.
const top_position = -1.0

// Play gives way when the page is further than this many pixels from where it put it.
const interference = 0.5

// How many pixels Chromium scrolls for an arrow, on the keyboard or on the scroll bar.
pub const arrow_step = 40.0

var position = top_position
var mark: Mark? = none
var wants_less_motion = false
pub var is_playing = false

pub live now = if @wants_less_motion {
  Playhead { beat: @reported }
} else {
  playhead_at(@position)
}

pub live reported = playhead_at(@position).beat

// The first beat passes while the booth slides into view, and the rest while it sticks. All of
// these are in pixels.
data Track {
  window_width: F64,
  window_height: F64,
  scrolled: F64,
  start: F64,
  first_beat: F64,
  later_beat: F64,
}

// The scroll bar only stops at whole pixels, so the one where the page last put it stands for the
// exact position that was meant.
data Mark { track: Track, position: F64 }

Track is Json
Mark is Json

fn measure() -> Track? {
  (document, track, booth) =
    (try page.rect("html"), try page.rect("#track"), try page.rect("#booth"))

  // Unlike Window.size, this holds still while a phone's address bar slides in and out.
  window_height = track.height / F64(track_screens)
  Track {
    window_width: document.width,
    window_height,
    scrolled: -document.y,
    start: max(0.0, track.y - document.y - window_height),
    first_beat: booth.height,
    later_beat: (track.height - booth.height) / (last_position - 1.0),
  }
}

// A zoomed page's measurements may waver a little as it scrolls.
fn Track.is_same_size(self, other: Track) -> Bool {
  @window_width.is_near(other.window_width, 0.01)
    and @window_height.is_near(other.window_height, 0.01)
}

fn Track.position(self) -> F64 {
  if @scrolled <= @start { return top_position + @scrolled / max(@start, 1.0) }
  traveled = @scrolled - @start
  min(traveled / @first_beat, 1.0) + max(0.0, traveled - @first_beat) / @later_beat
}

// This is where the booth has slid out of view again, and the match report has taken its place.
fn Track.end(self) -> F64 { last_position + @first_beat / @later_beat }

fn Track.scroll_to(self, target: F64) {
  top = @start * min(target - top_position, 1.0)
    + @first_beat * target.clamp(0.0, 1.0)
    + @later_beat * max(0.0, target - 1.0)

  // Window.scroll doesn't take effect at once, so where it stopped couldn't be measured.
  window.scroll_to(0.0, top.round())
}

// A position means the same at every size until the match report starts to slide in. That stays as
// far in as it was, but stops at its heading.
fn carried_over(from: F64, before: Track, after: Track) -> F64 {
  if from <= last_position { return from }
  share = min((from - last_position) / (before.end() - last_position), 1.0)
  last_position + share * (after.end() - last_position)
}

fn move_to(target: F64) {
  // The scroll event comes a frame later, which is long enough to give away a new game's result.
  @position = target
  (measure() else return).scroll_to(target)
  @mark = Mark { track: measure() else return, position: target }
}

// The position follows the scroll bar, unless the window has changed size. Then the same pixels
// would be another moment, so the scroll bar follows the position.
fn catch_up() {
  track = measure() else return
  latest = @mark else Mark { track, position: track.position() }
  @mark = latest
  if track.is_same_size(latest.track) {
    @position = if track == latest.track { latest.position } else { track.position() }
  } else {
    move_to(carried_over(@position, latest.track, track))
  }
}

// With no note of where the page was left, this shows the opening screen.
fn return_to(note: Text?) {
  left = json.try_decode<Mark>(note else "")
  pause()

  // The match report has to be drawn before there's room to scroll through it.
  @position = left?.position else top_position
  await next_draw()
  track = measure() else return
  if left is some(mark) and not track.is_same_size(mark.track) {
    move_to(carried_over(mark.position, mark.track, track))
  } else {
    move_to(left?.position else top_position)
  }
}

task come_back {
  // A page that's kept in memory would play on from the moment that it was left.
  window.on_pagehide(_ => pause())

  note = visit.arrive()
  await return_to(if visit.came_by_link() { none } else { note })
  loop {
    await Window.wait_for(["popstate"])
    await return_to(visit.arrive())
  }
}

// A browser may drop the page with no warning, so the note is always up to date.
task keep_note {
  restart on @position, @mark

  visit.leave_note(json.encode(Mark { ..@mark else return, position: @position }))
}

task follow_scroll_bar {
  loop {
    catch_up()
    @wants_less_motion = Window.matches_media("(prefers-reduced-motion: reduce)")
    await Window.wait_for(["scroll", "resize"])
  }
}

pub fn go_to(moment: Beat) {
  @is_playing = false
  move_to(if moment == :afternoon { top_position } else { resting_position(moment) })
}

// This comes before a move to another night, so that its result doesn't show.
pub fn start_over() {
  go_to(:afternoon)
  Window.focus("title")
}

pub fn start_playing() {
  if @reported == :full_time { go_to(:afternoon) }
  @is_playing = true
}

pub fn pause() { @is_playing = false }

task play {
  run while @is_playing

  var last_frame = await Window.next_frame()
  catch_up()
  move_to(max(@position, 0.0))
  loop {
    frame = await Window.next_frame()
    catch_up()
    latest = @mark else break
    if latest.position >= latest.track.end() { break }
    if not (measure() else break).scrolled.is_near(latest.track.scrolled, interference) { break }

    // A hidden tab gets no frames, so a long gap counts as a short one.
    move_to(latest.position + min(frame - last_frame, 250.0) / milliseconds_per_beat)
    last_frame = frame
  }

  @is_playing = false
}

// Play would cancel a smooth scroll before it had gone far enough to notice.
task give_way {
  run while @is_playing

  // The page covers the window, so only a press on the scroll bar lands on the root.
  window.on_pointerdown(event => {
    if event.target?.as<HTMLHtmlElement>() is none { return }
    pause()
    if event.button == 0 { step_for_arrow(event.client_y) }
  })

  await Window.wait_for(["wheel", "touchmove"])
  @is_playing = false
}

// Play's last move may still be on its way, and would cancel an arrow's smooth scroll. So the page
// takes that step itself. An arrow is a little taller than the scroll bar is wide.
fn step_for_arrow(pressed_at: F64) {
  (width, height) = Window.size()
  arrow_height = 1.2 * (F64(width) - (measure() else return).window_width)
  if pressed_at < arrow_height { window.scroll_by(0.0, -arrow_step) }
  if pressed_at > F64(height) - arrow_height { window.scroll_by(0.0, arrow_step) }
}
