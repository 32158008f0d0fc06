// The colors of the hours. Gold is left out of all of them, since it only ever means energy.
import ../rules/beat { Beat }
import ../rules/pond { Pond }

pub data Color { red: F64, green: F64, blue: F64 }
pub Color is vector

pub fn rgb(hex: Int) -> Color {
  Color { red: F64(hex >> 16), green: F64((hex >> 8) & 255), blue: F64(hex & 255) }
}

pub fn Color.toward(self, other: Color, share: F64) -> Color { self + (other - self) * share }

// A material's colors, from its darkest tesserae to its lightest.
pub data Ramp { dark: Color, middle: Color, bright: Color }

pub fn ramp(dark: Int, middle: Int, bright: Int) -> Ramp {
  Ramp { dark: rgb(dark), middle: rgb(middle), bright: rgb(bright) }
}

pub fn Ramp.at(self, share: F64) -> Color {
  if share < 0.5 { return @dark.toward(@middle, 2.0 * share) }
  @middle.toward(@bright, 2.0 * share - 1.0)
}

pub fn Ramp.toward(self, other: Ramp, share: F64) -> Ramp {
  Ramp {
    dark: @dark.toward(other.dark, share),
    middle: @middle.toward(other.middle, share),
    bright: @bright.toward(other.bright, share),
  }
}

pub data Light { sky: Ramp, water: Ramp, darkness: F64 }

const day = Light {
  sky: ramp(0x2f7fc4, 0x74bde0, 0xd8f0ea),
  water: ramp(0x0d4f63, 0x1b8494, 0x8fd6d2),
  darkness: 0.0,
}

const late = Light {
  sky: ramp(0x2b5fa8, 0x7fa6d4, 0xf6cdb8),
  water: ramp(0x0c3c5c, 0x1b6c8c, 0x9cc8d4),
  darkness: 0.1,
}

const sunset = Light {
  sky: ramp(0x3a3380, 0xb8528a, 0xff9470),
  water: ramp(0x171f52, 0x4a3a82, 0xee8482),
  darkness: 0.4,
}

const dusk = Light {
  sky: ramp(0x181b54, 0x47348a, 0xb8588e),
  water: ramp(0x0e1640, 0x263274, 0x8a62ac),
  darkness: 0.7,
}

const night = Light {
  sky: ramp(0x0b1238, 0x172a68, 0x2f5298),
  water: ramp(0x08142f, 0x13305e, 0x4876ac),
  darkness: 1.0,
}

const dawn = Light {
  sky: ramp(0x44599e, 0xa793c8, 0xffcfc4),
  water: ramp(0x15345c, 0x41649a, 0xe2b8cc),
  darkness: 0.3,
}

const shadow = ramp(0x040c20, 0x0c2440, 0x1c4462)

pub table light_at(beat: Beat) -> Light {
  :noon                 => day
  :afternoon or :siesta => late
  :sunset or :pollen    => sunset
  :opening or :first_wave or :reopening or :take_off => dusk
  :dawn                 => dawn
  else                  => night
}

pub fn Light.toward(self, other: Light, share: F64) -> Light {
  Light {
    sky: @sky.toward(other.sky, share),
    water: @water.toward(other.water, share),
    darkness: @darkness + (other.darkness - @darkness) * share,
  }
}

// Each pond lends its own cast to the sky and the water.
pub table cast_of(pond: Pond) -> Ramp? {
  :mirror   => none
  :frost    => ramp(0x38486a, 0x8c9cbc, 0xe4ecff)
  :carnival => ramp(0x400c88, 0x8c20c8, 0xff80e0)
  :whisper  => ramp(0x00200c, 0x085c30, 0x70d8a0)
  :gale     => ramp(0x141820, 0x48525c, 0xd8e0e0)
}

pub fn Light.over(self, pond: Pond) -> Light {
  cast = cast_of(pond) else return self
  Light { ..self, sky: @sky.toward(cast, 0.25), water: @water.toward(cast, 0.35) }
}

// How a material looks in this light.
pub fn Light.on(self, material: Ramp) -> Ramp { material.toward(shadow, 0.58 * @darkness) }
