// The page's entry in the tab's history, which has an address and a note of the moment. Stet's
// router would scroll anyone who came back to their old pixel, and at another size that's another
// moment. So no file may import it.
import browser
import page
import web

// A held key changes the pick quickly, and Safari refuses more than 100 addresses in ten seconds.
// So after this many in a burst, the address takes only four a second.
const most_spare_changes = 50

var search = window.location.search
var spare_changes = most_spare_changes

// Two visits to one address are two entries. This is kept in the entry, and names its note.
var note_key = ""

pub fn query(name: Str) -> Text? {
  web.query_pairs(@search).first_where(pair => pair.0 == name).map(pair => pair.1)
}

pub action set_query(to: Text) {
  restart if running

  @search = to
  if @spare_changes == 0 { await until @spare_changes > 0 }
  @spare_changes -= 1
  window.history.replace_state(window.history.state, "", to) catch _ {}
}

task earn_changes {
  run while @spare_changes < most_spare_changes

  loop {
    await sleep(250ms)
    @spare_changes += 1
  }
}

// A link to the address that's already open takes over its entry, and so would find its note.
pub fn came_by_link() -> Bool {
  window.performance.get_entries_by_type("navigation")
    .any(entry => entry.as<PerformanceNavigationTiming>()?.type == :navigate)
}

// Takes up the entry that the tab has just come to, and gives the note that was left there.
pub fn arrive() -> Text? {
  set_query.stop()
  @search = window.location.search
  @note_key = window.history.state?.as_text() else "moment-{page.uuid()}"
  window.history.scroll_restoration = :manual
  window.history.replace_state(@note_key, "") catch _ {}
  Storage.get(:tab, @note_key)
}

pub fn leave_note(note: Str) {
  // An older note is worse than none, since it may be of a later moment.
  if not Storage.set(:tab, @note_key, note) { _ = Storage.set(:tab, @note_key, none) }
}
