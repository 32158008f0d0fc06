// A flower's shape and color, at any point between one bloom and the next.
import ../rules/lily { Bloom }
import ../rules/playhead { Playhead }
import ./geometry { Curve, ease, mix, point, polar, stepped }
import ./light { Ramp, ramp }
import ./mosaic { Mosaic, blade, merged }

pub data Look { openness: F64, scale: F64, colors: Ramp }

const husk = ramp(0x35604a, 0x9cc29a, 0xffffff)
const white = ramp(0xa9b0cf, 0xeeeef6, 0xffffff)
const pink = ramp(0xa81e5e, 0xf066a4, 0xffd0e4)

pub table look_of(bloom: Bloom) -> Look {
  :bud   => Look { openness: 0.0, scale: 0.8, colors: husk }
  :white => Look { openness: 1.0, scale: 1.0, colors: white }
  :shut  => Look { openness: 0.0, scale: 1.0, colors: white.toward(pink, 0.12) }
  :ripe  => Look { openness: 0.0, scale: 1.0, colors: white.toward(pink, 0.6) }
  :pink  => Look { openness: 1.0, scale: 1.0, colors: pink }
}

// How far the petals have gone from one bloom to the next. They finish before the beat does.
pub fn petal_share(progress: F64) -> F64 { stepped(ease(progress, 0.0, 0.7)) }

// The petals move in steps, and have taken their first by this far into a beat.
const first_step = 0.07

// How far the tiles and the beetles are through a beat. At the reopening they wait for the petals,
// or they would give away a catch that's still shut in.
pub fn progress_behind_petals(now: Playhead) -> F64 {
  if now.beat.next() != :reopening { return now.progress }
  max(0.0, (now.progress - first_step) / (1.0 - first_step))
}

pub fn look_between(from: Bloom, to: Bloom, progress: F64) -> Look {
  (before, after, share) = (look_of(from), look_of(to), petal_share(progress))
  Look {
    openness: mix(before.openness, after.openness, share),
    scale: mix(before.scale, after.scale, share),
    colors: before.colors.toward(after.colors, share),
  }
}

// When it's open, a petal points along `angle`. When it's shut, it's a stave of the bud, and bows
// out by `bulge`.
data Petal { angle: F64, length: F64, bulge: F64 }

// The right half of a flower, from back to front.
const half = [
  Petal { angle: 84.0, length: 88.0, bulge: 96.0 },
  Petal { angle: 60.0, length: 88.0, bulge: 84.0 },
  Petal { angle: 36.0, length: 92.0, bulge: 30.0 },
  Petal { angle: 12.0, length: 96.0, bulge: 10.0 },
  Petal { angle: 73.0, length: 68.0, bulge: 70.0 },
  Petal { angle: 48.0, length: 70.0, bulge: 40.0 },
  Petal { angle: 24.0, length: 73.0, bulge: 20.0 },
  Petal { angle: 0.0, length: 75.0, bulge: 0.0 },
  Petal { angle: 104.0, length: 70.0, bulge: 58.0 },
  Petal { angle: 132.0, length: 42.0, bulge: 22.0 },
]

pub fn petals_at(openness: F64) -> List<Mosaic> {
  half.map(petal => {
    right = cut_petal(petal, 1.0, openness)
    if petal.angle == 0.0 { right } else { merged([cut_petal(petal, -1.0, openness), right]) }
  })
}

fn cut_petal(petal: Petal, side: F64, openness: F64) -> Mosaic {
  tip = polar(petal.length, side * petal.angle)
  spine = Curve {
    from: point(side * petal.bulge * 0.2 * (1.0 - openness), 2.0),
    bend: point(side * petal.bulge, -40.0)
      .toward(polar(petal.length * 0.55, side * petal.angle * 1.12), openness),
    to: polar(mix(100.0, tip.length(), openness), tip.angle() * openness),
  }

  blade(spine, 26.0, 3, cut: :counted(8))
}
