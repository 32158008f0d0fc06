// The laurel wreath of a pond's champions, and of the trophy.
import ./geometry { Curve, polar }
import ./light { ramp }
import ./mosaic { Mosaic, blade, merged }

pub const laurel_green = ramp(0x3f9a58, 0x8fe08a, 0xe4ffd8)

// Two branches climb a circle from `start`, with a pair of leaves every `pitch` degrees.
pub fn wreath(radius: F64, start: F64, pitch: F64, pairs: Int) -> Mosaic {
  var leaves = List<Mosaic>()
  for side in [-1.0, 1.0] {
    for step in 0..pairs {
      angle = start - pitch * F64(step)
      for reach in [radius - 19.0, radius + 21.0] {
        (from, to) = (polar(radius, side * angle), polar(reach, side * (angle - 1.2 * pitch)))
        leaves.push(blade(Curve { from, bend: from.toward(to, 0.5), to }, 14.0, 2))
      }
    }
  }

  merged(leaves)
}
