// Cuts shapes into tesserae. As in a real mosaic, the rows follow the outline of what they show.
import math { pi }
import ./geometry { Curve, Point, point, polar, scatter }

// There are thousands of tesserae, so all those of one shade are drawn as one SVG path. The grout
// is the outline of the whole shape, and shows through the gaps.
pub data Mosaic { grout: Text, shades: List<Text> }

// A spot on a shape, by how far along its row and how far across the rows it is, from 0 to 1.
pub data Spot { along: F64, across: F64 }

// A shape that bends needs the same tesserae in every frame, so it gives their number.
pub type Cut = sized(F64) | counted(Int)

// `shape` says where a spot is, and `tone` says how light it is, from 0 to 1.
pub fn lay(
  rows: Int,
  cut: Cut,
  shape: fn(Spot) -> Point,
  tone: fn(Spot) -> F64,
  shade_count: Size = 5,
) -> Mosaic {
  var shades: List<Text> = List.filled(shade_count, "")
  for row in 0..rows {
    (near, far) = (F64(row) / F64(rows), F64(row + 1) / F64(rows))
    across = (near + far) / 2.0
    count = match cut {
      :counted(number) => number
      :sized(size) => (row_length(across, shape) / size).to_int_clamped(1, 1000)
    }

    for column in 0..count {
      (start, end) = (joint(row, column, count), joint(row, column + 1, count))
      corners = [(start, near), (end, near), (end, far), (start, far)].map(corner => shape(Spot {
        along: corner.0,
        across: corner.1,
      }))

      seed = row * 1009 + column * 13
      shade = tone(Spot { along: (start + end) / 2.0, across }) * F64(shade_count)
        + 2.0 * scatter(seed)
        - 1.0
      shades[shade.to_int_clamped(0, shade_count - 1)].add(tessera(corners, seed))
    }
  }

  Mosaic { grout: outline(shape), shades }
}

// A leaf, a petal or a limb, which is widest in the middle and lightest at its tip.
pub fn blade(spine: Curve, width: F64, rows: Int, cut: Cut = :sized(8.0)) -> Mosaic {
  lay(
    rows,
    cut,
    spot => {
      swell = 0.06 + 0.94 * (pi * spot.along).sin().abs().pow(0.7)
      spine.at(spot.along)
        + polar((spot.across - 0.5) * width * swell, spine.heading(spot.along) + 90.0)
    },
    spot => 0.1 + 0.75 * spot.along + 0.3 * spot.across,
  )
}

// Rings round a center, lightest at the top.
pub fn disc(center: Point, radius: F64, rings: Int, flatness: F64 = 1.0) -> Mosaic {
  lay(
    rings,
    :sized(radius / F64(rings)),
    spot => center + polar(radius * spot.across, 360.0 * spot.along).flattened(flatness),
    spot => 0.45 + 0.45 * spot.across * (2.0 * pi * spot.along).cos(),
  )
}

// Makes one mosaic of several that have the same shades and hardly overlap. When the light or the
// camera changes, the browser's work depends on the number of paths.
pub fn merged(pieces: [Mosaic]) -> Mosaic {
  Mosaic {
    grout: pieces.map(piece => piece.grout).join(""),
    shades: List.filled_by(
      pieces[0].shades.size,
      shade => pieces.map(piece => piece.shades[shade]).join(""),
    ),
  }
}

// Joints are a little uneven, so that they don't line up from row to row.
fn joint(row: Int, column: Int, count: Int) -> F64 {
  if column == 0 or column == count { return F64(column) / F64(count) }
  shift = 0.5 * (scatter(row) - 0.5) + 0.25 * (scatter(row * 577 + column) - 0.5)
  (F64(column) + shift) / F64(count)
}

fn edge(across: F64, shape: fn(Spot) -> Point) -> List<Point> {
  List.filled_by(25, step => shape(Spot { along: F64(step) / 24.0, across }))
}

fn row_length(across: F64, shape: fn(Spot) -> Point) -> F64 {
  points = edge(across, shape)
  var length = 0.0
  for at in 1..points.size { length += (points[at] - points[at - 1]).length() }
  length
}

fn outline(shape: fn(Spot) -> Point) -> Text {
  polygon(edge(0.0, shape) + edge(1.0, shape).reversed())
}

// Each corner is pulled in by a different amount, so that the piece looks cut by hand.
fn tessera(corners: [Point], seed: Int) -> Text {
  center = corners[0].toward(corners[2], 0.5)
  polygon(List.filled_by(4, at => corners[at].toward(center, 0.07 + 0.11 * scatter(seed + at + 1))))
}

pub fn polygon(corners: [Point]) -> Text {
  "M{corners.map(corner => "{tenths(corner.x)} {tenths(corner.y)}").join(" ")}Z"
}

fn tenths(value: F64) -> F64 { (value * 10.0).round() / 10.0 }

test "a shape is cut into tesserae of about the size asked for" {
  strip = lay(3, :sized(10.0), spot => point(105.0 * spot.along, 30.0 * spot.across), _ => 0.5)
  expect strip.shades.sum(path => path.bytes.count(letter => letter == 'M')) == 30
}
