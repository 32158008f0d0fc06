// Steps that the page tests share.
import random { Rng }
import test_tabs { BrowserTab, css, open_blank_tab, wait }
import ./rules/beat { Beat }
import ./rules/game { Pick }
import ./rules/season_model { every_fixture }

pub const the_game = "/?pond=mirror&lily=real&heat=5"

// Each case takes a second or two in Chromium, so random tests draw their own, and share one tab.
pub const drawn_cases = 12

pub const scrolling_keys: List<Text> = [
  "down", "up", "pagedown", "pageup", "space", "shift+space", "end", "home",
]

pub fn address_of(pick: Pick) -> Text {
  if not pick.is_in_season {
    return "/?pond={pick.pond.name}&lily={pick.team.name}&heat={pick.heat}"
  }

  earlier = every_fixture().get(Pick { ..pick, heat: 0 }) else panic("no season has this round")
  "/?lily={pick.team.name}&season={earlier.map(heat => "{heat}-").join("")}{pick.heat}"
}

// The window has its size, and any touch screen, before the page loads.
pub fn open_at(
  width: Int,
  height: Int,
  address: Str = the_game,
  has_touch: Bool = false,
) -> BrowserTab {
  tab = open_blank_tab()
  if has_touch { tab.add_touch_screen() }
  tab.resize(width, height)
  tab.visit(address)
  tab
}

pub fn resize(tab: BrowserTab, width: Int, height: Int) {
  tab.resize(width, height)
  wait(100ms)
}

pub fn skip_to(tab: BrowserTab, moment: Beat) {
  tab.type("Time", "{Int(moment)}")
  wait(100ms)
}

pub fn turn_wheel(tab: BrowserTab, pixels: F64) {
  tab.scroll_by(css(".mosaic"), 0.0, pixels)
  wait(100ms)
}

pub fn press(tab: BrowserTab, key: Str) {
  tab.press(key)
  wait(100ms)
}

// A finger lands `x` pixels from a slider's left end, goes so far across and down, and lifts.
pub fn touch(tab: BrowserTab, slider: Str, x: F64, across: F64 = 0.0, down: F64 = 0.0) {
  y = tab.bounding_box(slider).height / 2.0
  tab.finger_down(slider, x, y)
  if across != 0.0 or down != 0.0 { tab.finger_move(slider, x + across, y + down) }
  tab.finger_up()
  wait(100ms)
}

// How many pixels the page is scrolled from its top.
pub fn scrolled(tab: BrowserTab) -> F64 { -tab.bounding_box(css("html")).y }

pub fn words(tab: BrowserTab, selector: Str) -> Text { tab.texts(css(selector)).join(" | ") }

// The rows of the season's table in one part of the page.
pub fn season_rows(tab: BrowserTab, part: Str) -> List<Text> {
  tab.texts(css("{part} .season-board tbody tr > *")).chunks(9).map(row => row.join(" "))
}

// Whether all of it is in the window, and none of it is behind the stage.
pub fn is_in_view(tab: BrowserTab, selector: Str, window_height: Int) -> Bool {
  (box, stage) = (tab.bounding_box(css(selector)), tab.bounding_box(css(".stage")))
  top = if stage.x < box.x { stage.y + stage.height } else { 0.0 }
  top <= box.y and box.y + box.height <= F64(window_height)
}

pub fn any_length(edit rng: Rng) -> Int { 320 + rng.below(1200) }
pub fn any_beat(edit rng: Rng) -> Beat { Beat.all[rng.below(Beat.all.size)] }
pub fn moment_shown(tab: BrowserTab) -> Text { words(tab, ".clock, .account, td, .latest") }
