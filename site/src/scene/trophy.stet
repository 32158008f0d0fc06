// The season's trophy: a pink lily in a cup, with a jewel for each pond, on rays of the champions'
// colors. The cup is silver, since gold only ever means energy.
import math { pi }
import ../rules/pond { Pond, Team }
import ./flowers { Petals }
import ./geometry { Curve, mix, point, polar }
import ./light { Ramp, cast_of, light_at, ramp, rgb }
import ./mosaic { Mosaic, disc, lay, polygon }
import ./petals { look_of, petals_at }
import ./tesserae { Pieces, Tesserae }
import ./wreath { laurel_green, wreath }

const silver = ramp(0x56628c, 0xc4cee8, 0xffffff)
const midnight = ramp(0x0b1238, 0x172a68, 0x2f5298)
const clay = ramp(0x5e1c30, 0x8e3a48, 0xc8605c)
const marble = ramp(0xa8a0a0, 0xd8d0c8, 0xffffff)

const radius = 186.0
const ray_count = 12

pub view Trophy(champions: [Team]) {
  live sky = disc(point(0.0, 0.0), radius, 20)
  live rays = List.filled_by(ray_count, at => ray(at))
  live inner_border = ring(radius, 6.0)
  live outer_border = ring(radius + 6.0, 9.0)
  live leaves = wreath(153.0, 152.0, 11.0, 8)
  live pieces = petals_at(1.0)
  live cup = cut_cup()
  live plinth = turned(128.0, 152.0, down => 62.0 + 8.0 * down)
  live jewel = disc(point(0.0, 0.0), 10.0, 2)

  <svg
    class="trophy"
    viewBox="-202 -202 404 404"
    role="img"
    aria-label="A mosaic trophy: a pink lily in a silver cup, with a jewel for each of the five ponds"
  >
    <Tesserae mosaic={@sky} colors={midnight}/>
    for at, piece in @rays key at {
      <Tesserae mosaic={piece} colors={colors_of(champions[at % champions.size])}/>
    }
    <Tesserae mosaic={@inner_border} colors={marble}/>
    <Tesserae mosaic={@outer_border} colors={clay}/>
    <g class="raised">
      <Tesserae mosaic={@leaves} colors={laurel_green}/>
      <g transform="translate(0 -66)">
        <Petals pieces={@pieces} colors={look_of(:pink).colors}/>
      </g>
      <Pieces mosaics={@cup} colors={silver}/>
      <Tesserae mosaic={@plinth} colors={clay}/>
      for pond in Pond.all {
        step = Int(pond) - 2
        <g class="jewel" transform="translate({25 * step} {-4 - 3 * step * step})">
          <circle r="11.5"/>
          <Tesserae mosaic={@jewel} colors={cast_of(pond) else light_at(:noon).water}/>
        </g>
      }
    </g>
  </svg>
}

fn colors_of(team: Team) -> Ramp {
  color = rgb("{team.color}"[1..].parse_digits(16) else panic("a team's color isn't in hex"))
  Ramp {
    dark: color.toward(midnight.dark, 0.75),
    middle: color.toward(midnight.dark, 0.3),
    bright: color,
  }
}

fn ray(at: Int) -> Mosaic {
  lay(
    4,
    :sized(9.0),
    spot => polar(
      radius * spot.along,
      (F64(at) + 0.25 + 0.5 * spot.across) * 360.0 / F64(ray_count),
    ),
    spot => 1.2 * spot.along - 0.15,
  )
}

fn ring(inside: F64, thickness: F64) -> Mosaic {
  lay(1, :sized(9.0), spot => polar(inside + thickness * spot.across, 360.0 * spot.along), _ => 0.5)
}

fn cut_cup() -> List<Mosaic> {
  stem = turned(54.0, 128.0, down => 11.0 + 44.0 * down.powi(5))
  knop = turned(72.0, 86.0, down => 14.0 + 9.0 * (pi * down).sin())
  bowl = turned(-42.0, 60.0, down => 74.0 * (1.0 - 0.96 * down.powi(2)).sqrt())
  lip = turned(-52.0, -39.0, down => 84.0 - 6.0 * down)
  [handle(-1.0), handle(1.0), stem, knop, bowl, lip]
}

fn handle(side: F64) -> Mosaic {
  spine = Curve {
    from: point(side * 68.0, -30.0),
    bend: point(side * 182.0, -58.0),
    to: point(side * 44.0, 38.0),
  }

  lay(
    2,
    :counted(26),
    spot => spine.at(spot.along)
      + polar(12.0 * (spot.across - 0.5), spine.heading(spot.along) + 90.0),
    spot => 0.9 - 0.5 * spot.along,
  )
}

// A shape off a lathe, lit from the left. `profile` gives its radius from the top to the bottom.
fn turned(top: F64, bottom: F64, profile: fn(F64) -> F64) -> Mosaic {
  rows = ((bottom - top) / 6.0).to_int_clamped(1, 20)
  body = lay(
    rows,
    :sized(7.0),
    spot => point(
      -profile(spot.across) * (pi * spot.along).cos(),
      mix(top, bottom, spot.across) + 5.0 * (pi * spot.along).sin(),
    ),
    spot => 0.15 + 0.8 * (pi * (spot.along + 0.12)).sin().powi(2),
    shade_count: 8,
  )

  // The usual grout has straight sides, and would show beside the stem.
  side = List
    .filled_by(rows + 1, row => F64(row) / F64(rows))
    .map(down => point(profile(down), mix(top, bottom, down)))
  Mosaic { ..body, grout: polygon(side + side.reversed().map(at => point(-at.x, at.y))) }
}
