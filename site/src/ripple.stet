// The rings that spread over the counter when a handful lands.
import math { tau }
import ./geometry { Point }

const radius = 280.0
const teeth = 22
const jagged_outline: Text = "M {List.filled_by(2 * teeth, jagged_corner).join(" L ")} Z"

fn jagged_corner(corner: Size) -> Text {
  // The sine makes the teeth uneven.
  reach = radius * (if corner % 2 == 0 { 1.0 + 0.07 * (F64(corner) * 2.3).sin() } else { 0.8 })
  angle = tau * F64(corner) / F64(2 * teeth)
  Point { x: reach * angle.cos(), y: reach * angle.sin() }.text()
}

pub view Ripple(rang_false: Bool, is_fresh: Bool) {
  <g
    class="ripple"
    class.fresh={is_fresh}
    transform="translate({geometry.hub.x} {geometry.counter_level}) scale(1 0.2)"
  >
    for ring in 0..4 {
      <g class="ring" style.animation-delay="{ring * 90}ms" style.scale="{1.0 - 0.19 * F64(ring)}">
        if rang_false {
          <path class="jagged" d={jagged_outline}/>
        } else {
          <circle class="clean" r={radius}/>
        }
      </g>
    }
  </g>
}
