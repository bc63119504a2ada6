// The sun and its path. It's too far off to draw in its place, so it keeps to the picture's rim,
// on the side that its light comes from.
import ../picture/camera { Camera, Point }
import ../rules/space { Heading }
import ../rules/sun { Season, first_hour, last_hour }

// From above, that's its compass bearing. From the side, it arches over the horizon.
fn on_rim(heading: Heading, eye: Camera) -> Point {
  toward = heading.frame().toward
  is_from_above = eye.frame.toward.z > 0.99
  up = if is_from_above { toward.dot(eye.frame.up) } else { toward.z }
  side = Point { x: toward.dot(eye.frame.right), y: -up }
  Point { x: 340.0 * side.x, y: 250.0 * side.y } / side.length() - Point { y: 35.0 }
}

pub view SunPath(season: Season, eye: Camera) {
  <g aria-hidden="true">
    for quarter in 4 * first_hour..=4 * last_hour {
      at = on_rim(season.sun_at(F64(quarter) / 4.0), eye)
      <circle class="sun-path" cx={at.x} cy={at.y} r={if quarter % 4 == 0 { 4.0 } else { 1.5 }}/>
    }
  </g>
}

// What's beside it on the rim needn't be in its light's way, so no scenery may cover it. Any that's
// painted later has to be clipped by `around-sun`.
pub view Sun(heading: Heading, eye: Camera) {
  live place = "translate({on_rim(heading, eye).text()})"

  <g aria-hidden="true">
    <clipPath id="around-sun">
      <path
        clip-rule="evenodd"
        transform={@place}
        d="M-4000 -4000H4000V4000H-4000ZM40 0A40 40 0 0 0 -40 0A40 40 0 0 0 40 0Z"
      />
    </clipPath>
    <radialGradient id="glow">
      <stop offset="0.15" stop-color="#fff6c2"/>
      <stop offset="1" stop-color="#fff6c2" stop-opacity="0"/>
    </radialGradient>
    <g class="sun" transform={@place}>
      <circle r="95" fill="url(#glow)"/>
      for angle in 0..360 by 30 { <path d="M0 -28v-8" transform="rotate({angle})"/> }
      <circle class="disc" r="21"/>
    </g>
  </g>
}
