// Points, curves and easing. As in SVG, y points down.
pub data Point { x: F64, y: F64 }
pub Point is vector

pub fn point(x: F64, y: F64) -> Point { Point { x, y } }

// Angles are in degrees, clockwise from straight up.
pub fn polar(radius: F64, angle: F64) -> Point {
  point(radius * angle.to_radians().sin(), -radius * angle.to_radians().cos())
}

pub fn Point.angle(self) -> F64 { @x.atan2(-@y).to_degrees() }
pub fn Point.length(self) -> F64 { (@x * @x + @y * @y).sqrt() }
pub fn Point.toward(self, other: Point, share: F64) -> Point { self + (other - self) * share }

// A circle on the water looks flatter than it is.
pub fn Point.flattened(self, factor: F64) -> Point { point(@x, @y * factor) }

pub data Curve { from: Point, bend: Point, to: Point }

pub fn Curve.at(self, share: F64) -> Point {
  @from.toward(@bend, share).toward(@bend.toward(@to, share), share)
}

pub fn Curve.heading(self, share: F64) -> F64 {
  (@bend.toward(@to, share) - @from.toward(@bend, share)).angle()
}

pub fn mix(from: F64, to: F64, share: F64) -> F64 { from + (to - from) * share }

// Rises smoothly from 0 to 1 as `progress` goes from `start` to `end`.
pub fn ease(progress: F64, start: F64, end: F64) -> F64 {
  share = ((progress - start) / (end - start)).clamp(0.0, 1.0)
  share * share * (3.0 - 2.0 * share)
}

// Rounds a share to one of a few steps, so that what's costly to redraw isn't redrawn in every
// frame.
pub fn stepped(share: F64) -> F64 { (share * 20.0).round() / 20.0 }

// A number from 0 up to 1 that looks random, but is always the same for the same seed.
pub fn scatter(seed: Int) -> F64 {
  turn = (F64(seed) * 0.6180339887 + 0.37).floor_mod(1.0)
  (turn * (turn + 33.33) * 971.7).floor_mod(1.0)
}

// Packs things round a center as a sunflower packs its seeds, so that adding one moves no other.
pub fn spiral(index: Int, spacing: F64) -> Point {
  polar(spacing * (F64(index) + 0.5).sqrt(), 137.508 * F64(index))
}

// Packs `count` things into a circle from left to right, so that a run of them makes a band.
pub fn huddle(index: Int, count: Int, spacing: F64) -> Point {
  share = (2.0 * F64(index) + 1.0) / F64(count) - 1.0
  x = 0.8 * share + 0.2 * share.powi(3)
  y = 2.0 * (0.5 + 0.618034 * F64(index)).floor_mod(1.0) - 1.0
  point(x, y * (1.0 - x * x).sqrt()) * (spacing * F64(count).sqrt())
}
