// The pond and its banks, from the sky down to the lily pads.
import ../rules/pond { Pond, Team }
import ./geometry { ease, point, polar }
import ./layout { berth, fresh_flowers, horizon, picture_height, width }
import ./light { Light, Ramp, ramp }
import ./mosaic { disc, merged }
import ./scenery { pad, palm, reeds }
import ./tesserae { Pieces, Tesserae }

const far_leaves = ramp(0x1c4f52, 0x2c6e62, 0x4f9478)
const near_leaves = ramp(0x12402c, 0x27703c, 0x63a850)
const pad_green = ramp(0x1f6338, 0x44993f, 0x93cc62)
const pad_red = ramp(0x5e1c30, 0x9c3246, 0xc8605c)
const silver = ramp(0x9aa8cc, 0xd6def2, 0xffffff)
const coral = ramp(0xf0563c, 0xff8466, 0xffc9b4)

// These read nothing that changes, so they're cut once. As constants they'd be a large download.
live sky = scenery.sky()
live stars = merged(scenery.stars())
live orb = disc(point(0.0, 0.0), 33.0, 4)

live palms = merged(
  palm(point(190.0, 200.0), point(212.0, 88.0))
    + palm(point(1050.0, 200.0), point(1030.0, 76.0))
    + palm(point(100.0, 170.0), point(112.0, 56.0))
)

live far_forest = scenery.forest(21, 52.0) + [@palms]
live near_forest = scenery.forest(24, 8.0)

live pads = scenery.raft(
  [pad(point(120.0, 250.0), 56.0), pad(point(500.0, 222.0), 34.0), pad(point(990.0, 220.0), 32.0)]
    + fresh_flowers.map(flower => pad(flower.foot, 100.0 * flower.scale))
    + Team.all.map(team => pad(berth(team) + point(0.0, 6.0), 116.0))
)

live bank_reeds = merged(
  reeds(point(14.0, picture_height + 14.0), 1.0)
    + reeds(point(width - 14.0, picture_height + 14.0), -1.0)
)

pub view Backdrop(pond: Pond, light: Light, hour: F64) {
  <Tesserae mosaic={@sky} colors={light.sky}/>
  <g opacity={ease(light.darkness, 0.5, 1.0)}><Tesserae mosaic={@stars} colors={silver}/></g>
  <Orb hours_past_peak={hour - 12.0} colors={coral}/>
  <Orb hours_past_peak={hour} colors={silver}/>
  <Landscape pond={pond} light={light}/>
}

// The sun or the moon. Once it has set, the water covers it.
view Orb(hours_past_peak: F64, colors: Ramp) {
  orbit = polar(310.0, 15.0 * hours_past_peak)
  at = point(width / 2.0, horizon - 38.0) + orbit.flattened(if orbit.y < 0.0 { 0.33 } else { 0.9 })

  <g transform="translate({at.x} {at.y})"><Tesserae mosaic={@orb} colors={colors}/></g>
}

view Landscape(pond: Pond, light: Light) {
  live water = scenery.water(pond)

  <Pieces mosaics={@far_forest} colors={light.on(far_leaves)}/>
  <Pieces mosaics={@near_forest} colors={light.on(near_leaves)}/>
  <Tesserae mosaic={@water} colors={light.water}/>
  <Tesserae mosaic={@pads.far_rim} colors={light.on(near_leaves)}/>
  <Tesserae mosaic={@pads.leaf} colors={light.on(pad_green)}/>
  <Tesserae mosaic={@pads.near_rim} colors={light.on(pad_red)}/>
  <Tesserae mosaic={@bank_reeds} colors={light.on(pad_green)}/>
}
