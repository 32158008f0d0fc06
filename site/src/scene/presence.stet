import ../rules/beat { Beat }
import ../rules/playhead { Playhead }
import ./geometry { ease }

// This is 1 from one beat to another, and fades in and out on either side.
pub fn presence(now: Playhead, first: Beat, last: Beat) -> F64 {
  if now.beat.next() == first and now.beat != first { return ease(now.progress, 0.3, 1.0) }
  if now.beat == last { return 1.0 - ease(now.progress, 0.0, 0.5) }
  if now.beat.is_before(first) or last.is_before(now.beat) { 0.0 } else { 1.0 }
}
