// Brings someone back to the moment that they left, after Back, Forward or a reload.
import json { Json }
import ../visit
import ./clock
import ./track { Track, after_resize, top_position }

// What's saved for a visit. The track tells what size the window was.
data Note { track: Track, position: F64 }

Note is Json

task come_back {
  note = visit.arrive()
  await return_to(if visit.came_by_link() { none } else { note })
  loop {
    await Window.wait_for(["popstate"])
    await return_to(visit.arrive())
  }
}

// With no note of where the page was left, this shows the opening screen.
fn return_to(saved: Text?) {
  note = json.try_decode<Note>(saved else "")
  position = note?.position else top_position
  track = await clock.draw_at(position) else return
  clock.move_to(after_resize(position, note?.track else track, track) else position)
}

// A browser may drop the page with no warning, so the note is always up to date.
task keep_note {
  restart on clock.position, clock.last_move

  latest = clock.last_move else return
  visit.leave_note(json.encode(Note { track: latest.track, position: clock.position }))
}
