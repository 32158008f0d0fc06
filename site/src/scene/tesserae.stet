import ./light { Color, Ramp }
import ./mosaic { Mosaic }

// `grout` is how light the grout is, beside the darkest tessera.
pub view Tesserae(mosaic: Mosaic, colors: Ramp, grout: F64 = 0.55) {
  <Fill outline={mosaic.grout} color={colors.dark * grout}/>
  for shade, outline in mosaic.shades key shade {
    <Fill outline={outline} color={colors.at(F64(shade) / F64(mosaic.shades.size - 1))}/>
  }
}

// Later pieces lie over earlier ones.
pub view Pieces(mosaics: [Mosaic], colors: Ramp) {
  for at, piece in mosaics key at { <Tesserae mosaic={piece} colors={colors}/> }
}

view Fill(outline: Str, color: Color) {
  <path d={outline} fill="rgb({color.red.round()} {color.green.round()} {color.blue.round()})"/>
}
