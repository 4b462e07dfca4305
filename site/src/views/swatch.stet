import ../rules/liquid { Liquid }

// A liquid's color, in the shape that its layer has on the plate.
pub view Swatch(liquid: Liquid) {
  <span
    class="swatch {liquid.role.layer.name}"
    style.color={liquid.color.css}
    aria-hidden="true"
  ></span>
}
