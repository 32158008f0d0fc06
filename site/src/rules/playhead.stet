// Turns how far the page is scrolled into a moment of the game.
import ./beat { Beat }

// The picture holds still for this share of each beat, so that the commentary can be read.
pub const hold = 0.3

// Positions are measured in beats.
pub const last_position = F64(Beat.all.size - 1) + hold

// `beat` is the last one to have finished, and is what the words and figures report. The picture is
// `progress` of the way from there to the next.
pub data Playhead { beat: Beat, progress: F64 = 0.0 }

pub fn playhead_at(position: F64) -> Playhead {
  index = position.floor().to_int_clamped(0, Beat.all.size - 1)
  moved = min(position, last_position) - (F64(index) + hold)
  Playhead { beat: Beat.all[index], progress: (moved / (1.0 - hold)).clamp(0.0, 1.0) }
}

pub fn resting_position(beat: Beat) -> F64 { F64(Int(beat)) + hold / 2.0 }

pub fn Playhead.minutes(self) -> F64 {
  F64(@beat.minutes()) + F64(@beat.next().minutes() - @beat.minutes()) * @progress
}

expect playhead_at(-4.0) == Playhead { beat: :afternoon }
expect playhead_at(99.0) == Playhead { beat: :full_time }
expect playhead_at(0.65).minutes().is_near(17.5 * 60.0, 0.001)

test "each beat has a position where it stands still" (moment: Beat) {
  expect playhead_at(resting_position(moment)) == Playhead { beat: moment }
}
