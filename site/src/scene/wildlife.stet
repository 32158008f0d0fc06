// The two commentators, and the heron that upsets one of them.
import ../commentary/script { call_at }
import ../rules/game { Game }
import ../rules/playhead { Playhead }
import ./geometry { Curve, point }
import ./layout { berth, width }
import ./light { Light, ramp }
import ./mosaic { Mosaic, blade, disc }
import ./presence { presence }
import ./tesserae { Pieces }

const hide = ramp(0x35502c, 0x6c8c48, 0xb4cc88)
const chestnut = ramp(0x8c3418, 0xc85c2c, 0xf08c54)
const soot = ramp(0x30303c, 0x50505e, 0x8c8c9c)
const feathers = ramp(0x6c7c9c, 0xc4d0e4, 0xffffff)

// The six numbers are a curve's start, its bend and its end.
fn limb(at: [F64; 6], thickness: F64) -> Mosaic {
  spine = Curve { from: point(at[0], at[1]), bend: point(at[2], at[3]), to: point(at[4], at[5]) }
  blade(spine, thickness, (thickness / 5.0).to_int_clamped(1, 8), cut: :sized(6.0))
}

// The jacana stands on the caiman's head.
pub view Commentators(light: Light) {
  live caiman = [
    limb([-4.0, 2.0, 60.0, -10.0, 112.0, 4.0], 17.0),
    disc(point(-8.0, -6.0), 9.0, 2),
    limb([24.0, 2.0, -10.0, -2.0, -62.0, 3.0], 16.0),
  ]
  live body = [
    limb([30.0, -38.0, 14.0, -24.0, -4.0, -36.0], 16.0),
    limb([-7.0, -52.0, -14.0, -51.0, -21.0, -49.0], 4.0),
  ]
  live head_and_legs = [
    limb([8.0, -26.0, 9.0, -15.0, 5.0, -4.0], 3.0),
    limb([14.0, -26.0, 18.0, -15.0, 14.0, -2.0], 3.0),
    limb([2.0, -30.0, -4.0, -40.0, -2.0, -54.0], 8.0),
    disc(point(-3.0, -52.0), 6.0, 2),
  ]

  <g transform="translate(1056 268)">
    <Pieces mosaics={@caiman} colors={light.on(hide)}/>
    <Pieces mosaics={@head_and_legs} colors={soot}/>
    <Pieces mosaics={@body} colors={chestnut}/>
    <path d="M-14 -11h7v5h-7zM-6 -54h3v3h-3z" fill="white"/>
    <path d="M-12 -11h2v5h-2z" fill="black"/>
  </g>
}

// It stands beside the lily that the commentary names, on the side toward the middle of the pond.
pub view Heron(game: Game, now: Playhead) {
  live plumage = [
    limb([44.0, -52.0, 12.0, -62.0, -20.0, -88.0], 30.0),
    limb([-6.0, -74.0, -34.0, -96.0, -10.0, -124.0], 11.0),
    limb([-20.0, -104.0, 4.0, -140.0, -20.0, -146.0], 9.0),
    limb([-8.0, -146.0, -22.0, -146.0, -34.0, -135.0], 13.0),
  ]
  live beak = [limb([-26.0, -141.0, -40.0, -132.0, -54.0, -122.0], 5.0)]
  live crest_and_legs = [
    limb([4.0, -60.0, 8.0, -30.0, 0.0, 0.0], 4.0),
    limb([14.0, -56.0, 22.0, -30.0, 16.0, 0.0], 4.0),
    limb([-20.0, -150.0, -4.0, -156.0, 12.0, -146.0], 4.0),
  ]

  strength = presence(now, :siesta, :siesta)

  if strength == 0.0 { return }

  foot = berth(call_at(game, :siesta).focus else return)
  side = if foot.x > width / 2.0 { -1.0 } else { 1.0 }

  <g
    class="heron"
    opacity={strength}
    transform="translate({foot.x + side * 138.0} {foot.y + 26.0}) scale({side} 1)"
  >
    <Pieces mosaics={@crest_and_legs} colors={soot}/>
    <Pieces mosaics={@beak} colors={chestnut}/>
    <Pieces mosaics={@plumage} colors={feathers}/>
    <path d="M-24 -145h3.5v3.5h-3.5z" fill="black"/>
  </g>
}
