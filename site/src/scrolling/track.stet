// Measures the track that the story scrolls along, and converts between its pixels and positions,
// which are in beats.
import browser
import json { Json }
import page
import ../rules/playhead { last_position }

// The track is this many times as tall as the window.
pub const track_screens = 15

// Positions from here up to 0 scroll through an opening screen that's too tall for the window.
pub const top_position = -1.0

// How many pixels Chromium scrolls for an arrow, on the keyboard or on the scroll bar.
pub const arrow_step = 40.0

// The first beat passes while the booth slides into view, and the rest while it sticks. All of
// these are in pixels. They're saved by name in returning.stet's note.
pub data Track {
  window_width: F64,
  window_height: F64,
  scrolled: F64,
  start: F64,
  first_beat: F64,
  later_beat: F64,
}

pub Track is Json

// This is none until the page has been drawn.
pub fn measure() -> Track? {
  (whole_page, track, booth) =
    (try page.rect("html"), try page.rect("#track"), try page.rect("#booth"))

  // Unlike Window.size, this holds still while a phone's address bar slides in and out.
  window_height = track.height / F64(track_screens)
  Track {
    window_width: whole_page.width,
    window_height,
    scrolled: -whole_page.y,
    start: max(0.0, track.y - whole_page.y - window_height),
    first_beat: booth.height,
    later_beat: (track.height - booth.height) / (last_position - 1.0),
  }
}

pub fn Track.position(self) -> F64 {
  if @scrolled <= @start { return top_position + @scrolled / max(@start, 1.0) }
  traveled = @scrolled - @start
  min(traveled / @first_beat, 1.0) + max(0.0, traveled - @first_beat) / @later_beat
}

// This is where the booth has slid out of view again, and the match report has taken its place.
pub fn Track.end(self) -> F64 { last_position + @first_beat / @later_beat }

pub fn Track.scroll_to(self, target: F64) {
  top = @start * min(target - top_position, 1.0)
    + @first_beat * target.clamp(0.0, 1.0)
    + @later_beat * max(0.0, target - 1.0)

  // Window.scroll doesn't take effect at once, so where it stopped couldn't be measured.
  window.scroll_to(0.0, top.round())
}

// Where a position that was taken on one track belongs on another, or none if the window is the
// same size for both.
pub fn after_resize(position: F64, before: Track, after: Track) -> F64? {
  if after.is_same_size(before) { return none }

  // A position means the same at every size until the match report starts to slide in. That stays
  // as far in as it was, but stops at its heading.
  if position <= last_position { return position }
  share = min((position - last_position) / (before.end() - last_position), 1.0)
  last_position + share * (after.end() - last_position)
}

// A zoomed page's measurements may waver a little as it scrolls.
fn Track.is_same_size(self, other: Track) -> Bool {
  @window_width.is_near(other.window_width, 0.01)
    and @window_height.is_near(other.window_height, 0.01)
}
