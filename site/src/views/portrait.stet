import browser
import ../draw/bodies { draw_portrait }
import ../draw/ink { gold }
import ../rules/solids { Solid }

// A small picture of a solid. Its name is always written beside it.
pub view Portrait(solid: Solid, hue: F64 = gold) {
  <canvas
    class="portrait"
    aria-hidden="true"
    key={solid}
    on.mount={if element.get_context("2d") is some(pen) { draw_portrait(pen, solid, hue) }}
  ></canvas>
}
