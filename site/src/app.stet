import ./scene/backdrop { Backdrop }
import ./scene/layout
import ./scene/light { light_at }

view Page() {
  <svg
    viewBox="0 0 {layout.width} {layout.picture_height}"
    role="img"
    aria-label="A mosaic of a pond"
  >
    <Backdrop light={light_at(:sunset)} hour={18.0}/>
  </svg>
}
