// The sun and its path. It's too far off to draw in its place, so it keeps to the picture's rim,
// on the side that its light comes from.
import ../picture/camera { Camera, Point }
import ../rules/space { Heading }
import ../rules/sun { Season, first_hour, last_hour }

// There's no such side when the sun is nearly in line with the eye.
fn on_rim(heading: Heading, eye: Camera) -> Point? {
  toward = heading.frame().toward
  side = Point { x: toward.dot(eye.frame.right), y: -toward.dot(eye.frame.up) }
  if side.length() < 0.2 { return none }
  Point { x: 340.0 * side.x, y: 280.0 * side.y } / side.length()
}

pub view Sun(season: Season, heading: Heading, eye: Camera) {
  <g aria-hidden="true">
    for quarter in 4 * first_hour..=4 * last_hour {
      if on_rim(season.sun_at(F64(quarter) / 4.0), eye) is some(at) {
        <circle class="sun-path" cx={at.x} cy={at.y} r={if quarter % 4 == 0 { 4.0 } else { 1.5 }}/>
      }
    }
    if on_rim(heading, eye) is some(at) {
      <radialGradient id="glow">
        <stop offset="0.15" stop-color="#fff6c2"/>
        <stop offset="1" stop-color="#fff6c2" stop-opacity="0"/>
      </radialGradient>
      <g class="sun" transform="translate({at.text()})">
        <circle r="95" fill="url(#glow)"/>
        for angle in 0..360 by 30 { <path d="M0 -28v-8" transform="rotate({angle})"/> }
        <circle class="disc" r="21"/>
      </g>
    }
  </g>
}
