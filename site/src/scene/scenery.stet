// The shapes of everything that stands still.
import math { pi }
import ../rules/pond { Pond }
import ./geometry { Curve, Point, mix, point, polar, scatter }
import ./layout { horizon, picture_height, width }
import ./mosaic { Mosaic, Spot, blade, disc, lay, merged }

pub fn sky() -> Mosaic {
  lay(
    22,
    :sized(11.5),
    spot => {
      swirl = 13.0 * (11.0 * spot.along + 2.5 * spot.across).sin() * (1.0 - spot.across)
      point(width * spot.along, mix(-16.0, horizon + 4.0, spot.across) + swirl)
    },
    spot => spot.across + 0.08 * (24.0 * spot.across + 7.0 * spot.along).sin(),
    shade_count: 12,
  )
}

table wave_height(pond: Pond) -> F64 {
  :whisper          => 1.5
  :mirror or :frost => 6.0
  :carnival         => 9.0
  :gale             => 19.0
}

pub fn water(pond: Pond) -> Mosaic {
  lay(46, :sized(13.0), spot => water_point(spot, wave_height(pond)), water_tone, shade_count: 12)
}

// The rows grow taller and wavier as they come nearer.
fn water_point(spot: Spot, height: F64) -> Point {
  depth = 0.6 * spot.across + 0.4 * spot.across * spot.across
  swell = height * depth.sqrt() * (34.0 * spot.along + 9.0 * spot.across).sin()
  point(width * spot.along, mix(horizon, picture_height + 20.0, depth) + swell)
}

// The sky is mirrored down the middle, and broken up by ripples.
fn water_tone(spot: Spot) -> F64 {
  mirror = (pi * spot.along).sin().powi(2) * (1.0 - 0.75 * spot.across)
  ripple = (75.0 * spot.across + 3.0 * (13.0 * spot.along + 20.0 * spot.across).sin()).sin()
  0.2 + 0.6 * mirror + 0.12 * ripple
}

pub fn stars() -> List<Mosaic> {
  List.filled_by(26, at => {
    center = point(46.0 * (F64(at) + scatter(at)), 18.0 + 105.0 * scatter(at + 90))
    size = 4.0 + 4.0 * scatter(at + 40)
    lay(
      2,
      :counted(2),
      spot => center + polar(size * spot.along, 45.0) + polar(size * spot.across, 135.0),
      _ => 0.8,
      shade_count: 2,
    )
  })
}

// Round crowns, which rise toward both banks and leave room for the sun to set.
pub fn forest(count: Size, lift: F64) -> List<Mosaic> {
  crowns = List.filled_by(count, at => {
    share = F64(at) / F64(count - 1)
    bank = (2.0 * share - 1.0).powi(4)
    radius = 27.0 + 14.0 * scatter(at + count) + 24.0 * bank
    disc(
      point(width * share, horizon + 12.0 - lift * (0.2 + bank)),
      radius,
      (radius / 8.5).to_int_clamped(1, 9),
    )
  })

  // Neighbors overlap, so each layer has every third crown.
  List.filled_by(3, layer => merged(List.filled_by(count / 3, at => crowns[3 * at + layer])))
}

pub fn palm(foot: Point, top: Point) -> List<Mosaic> {
  trunk = blade(Curve { from: foot, bend: point(foot.x, top.y + 30.0), to: top }, 9.0, 1)
  [trunk] + List.filled_by(7, at => {
    reach = polar(52.0, 36.0 * F64(at - 3))
    spine = Curve {
      from: top,
      bend: top + reach * 0.7 + point(0.0, -12.0),
      to: top + reach + point(0.0, 14.0),
    }

    blade(spine, 12.0, 2)
  })
}

pub fn reeds(foot: Point, lean: F64) -> List<Mosaic> {
  List.filled_by(6, at => {
    from = foot + point(lean * 13.0 * F64(at), 0.0)
    height = 135.0 - 14.0 * F64(at) + 20.0 * scatter(at)
    spine = Curve {
      from,
      bend: from + point(0.0, -0.7 * height),
      to: from + point(lean * 11.0 * F64(at), -height),
    }

    blade(spine, 14.0, 2)
  })
}

// A giant lily's leaf has an upturned rim, which is green inside and red outside.
pub data Pad { far_rim: Mosaic, leaf: Mosaic, near_rim: Mosaic }

const pad_flatness = 0.3

pub fn pad(center: Point, radius: F64) -> Pad {
  leaf = lay(
    (radius / 17.0).to_int_clamped(2, 9),
    :counted((radius / 9.0).to_int_clamped(5, 20) * 3),
    spot => center + polar(radius * spot.across, 360.0 * spot.along).flattened(pad_flatness),
    spot => 0.2 + 0.5 * spot.across + 0.2 * (24.0 * pi * spot.along).sin(),
  )
  Pad { far_rim: rim(center, radius, -90.0), leaf, near_rim: rim(center, radius, 90.0) }
}

pub fn raft(pads: [Pad]) -> Pad {
  Pad {
    far_rim: merged(pads.map(one => one.far_rim)),
    leaf: merged(pads.map(one => one.leaf)),
    near_rim: merged(pads.map(one => one.near_rim)),
  }
}

fn rim(center: Point, radius: F64, start: F64) -> Mosaic {
  lay(
    1,
    :sized(7.0),
    spot => {
      center
        + polar(radius, start + 180.0 * spot.along).flattened(pad_flatness)
        - point(0.0, (3.0 + radius / 14.0) * spot.across)
    },
    spot => 0.2 + 0.6 * (pi * spot.along).sin(),
  )
}
