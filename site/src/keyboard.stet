// Sees that a key that's meant to scroll does so, wherever the focus was left.
import browser
import page
import ./scrolling/track { arrow_step }

// The share of the window's height that Chromium scrolls for Page Down.
const screenful = 0.875

// How far down a key scrolls the page, or none if it isn't a scrolling key. Space isn't one on
// Play's button, which it presses.
pub fn scroll_distance(key: Str, has_shift: Bool) -> F64? {
  page_down = screenful * F64(Window.size().1)
  whole_page = (try page.rect("html")).height
  match key {
    "ArrowDown" => arrow_step
    "ArrowUp" => -arrow_step
    "PageDown" => page_down
    "PageUp" => -page_down
    " " if focused()?.matches(".play") == true => none
    " " => if has_shift { -page_down } else { page_down }
    "End" => whole_page
    "Home" => -whole_page
    else => none
  }
}

// Whether its middle is on the screen, even after a pinch, and isn't behind the picture.
fn is_in_sight(control: HTMLElement) -> Bool {
  box = control.get_bounding_client_rect()
  (x, y) = (box.x + box.width / 2.0, box.y + box.height / 2.0)
  shown = window.visual_viewport else return false
  0.0 <= x - shown.offset_left <= shown.width
    and 0.0 <= y - shown.offset_top <= shown.height
    and control.contains(document.element_from_point(x, y))
}

fn focused() -> HTMLElement? { document.active_element?.as<HTMLElement>() }

pub fn drop_focus() { (focused() else return).blur() }

pub fn hear(event: KeyEvent) {
  distance = scroll_distance(event.key, event.shift)
  if distance is none and event.key is not "ArrowLeft" | "ArrowRight" | "Enter" { return }

  control = focused() else return
  if not control.matches("button, input") or is_in_sight(control) { return }

  // It gives up the focus, so that the same key can't reach it once it has scrolled back into
  // sight.
  control.blur()

  // A shortcut, such as Back, is left to the browser, unless a slider would take it.
  if (event.alt or event.meta) and not control.matches("[type=range]") { return }

  // The control would still get this one press, so the page scrolls in the browser's place.
  event.prevent_default()
  if distance is some(down) { window.scroll_by(0.0, down) }
}
