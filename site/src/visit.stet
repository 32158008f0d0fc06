// The page's entry in the tab's history, which has an address and a note of the moment. Stet's
// router would scroll anyone who came back to their old pixel, and at another size that's another
// moment. So nothing here may import it.
import browser
import page
import web

var search = window.location.search

// Two visits to one address are two entries. This is kept in the entry, and names its note.
var note_key = ""

pub fn query(name: Str) -> Text? {
  web.query_pairs(@search).first_where(pair => pair.0 == name).map(pair => pair.1)
}

// A browser refuses a flood of changes, such as a held key makes, so this tries until it's heard.
pub action set_query(to: Text) {
  restart if running

  @search = to
  loop {
    window.history.replace_state(window.history.state, "", to) catch _ {}
    if window.location.search == to { return }
    await sleep(250ms)
  }
}

// A link to the address that's already open takes over its entry, and so would find its note.
pub fn came_by_link() -> Bool {
  window.performance.get_entries_by_type("navigation")
    .any(entry => entry.as<PerformanceNavigationTiming>()?.type == :navigate)
}

// Takes up the entry that the tab has just come to, and gives the note that was left there.
pub fn arrive() -> Text? {
  set_query.stop()
  @search = window.location.search
  @note_key = window.history.state?.as_text() else "moment-{page.uuid()}"
  window.history.scroll_restoration = :manual
  window.history.replace_state(@note_key, "") catch _ {}
  Storage.get(:tab, @note_key)
}

pub fn leave_note(note: Str) {
  // An older note is worse than none, since it may be of a later moment.
  if not Storage.set(:tab, @note_key, note) { _ = Storage.set(:tab, @note_key, none) }
}
