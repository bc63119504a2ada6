// The lawn, the round bed that the seedling grows in, and the shadows on them.
import random
import ../picture/camera { Camera, ring }
import ../picture/shadows
import ../rules/space { Heading, Surface, Vector }

const soil_radius = 185.0

const compass: List<(Text, F64)> = [("N", 0.0), ("E", 90.0), ("S", 180.0), ("W", 270.0)]
const pebbles = scatter(46, 25.0, soil_radius - 10.0)
const tufts = scatter(170, soil_radius + 12.0, 700.0)

fn scatter(count: Size, nearest: F64, furthest: F64) -> List<Vector> {
  var rng = random.new(count)
  List.filled_by(
    count,
    _ => on_ground(360.0 * rng.float(), nearest + (furthest - nearest) * rng.float()),
  )
}

fn on_ground(bearing: F64, distance: F64) -> Vector {
  Heading { bearing }.frame().toward * distance
}

fn tuft(eye: Camera, root: Vector) -> Text {
  "M{eye.project(root).text()}q-1 -6 -6 -9m6 9q0 -8 1 -14m-1 14q2 -6 7 -9"
}

// A picture with no perspective has no horizon either, so this makes one up. It climbs out of sight
// as the camera looks further down.
fn horizon(eye: Camera) -> F64 {
  slope = eye.frame.toward.z / max(eye.frame.up.z, 0.01)
  max(eye.project(Vector {}).y - eye.zoom * (60.0 + 170.0 * slope), -2000.0)
}

pub view Ground(eye: Camera) {
  live top = horizon(eye)

  <g aria-hidden="true">
    <g transform="translate(0 {@top})">
      <path
        class="far-hills"
        d="M-2000 0Q-1000 -70 -560 -14Q-330 -84 -90 -18Q60 -44 170 -20Q400 -96 700 -16Q1200 -70 2000 0Z"
      />
      <path
        class="near-hills"
        d="M-2000 2Q-800 -30 -330 -8Q-160 -34 40 -6Q260 -36 520 -8Q1100 -40 2000 2Z"
      />
    </g>
    <clipPath id="below-horizon"><rect x="-2000" y={@top} width="4000" height="4000"/></clipPath>
    <rect class="lawn" x="-2000" y={@top} width="4000" height="4000"/>
    <path
      class="tufts"
      clip-path="url(#below-horizon)"
      d={tufts.map(root => tuft(eye, root)).join("")}
    />
    <path class="soil" d={eye.shape(ring(soil_radius, 0.0))}/>
    <path class="pebbles" d={eye.dots(pebbles)}/>
    for (letter, bearing) in compass key letter {
      at = eye.project(on_ground(bearing, soil_radius - 24.0))
      <text class="compass" x={at.x} y={at.y}>{letter}</text>
    }
  </g>
}

// `stems` has the top of each stem.
pub view GroundShadows(
  surfaces: List<Surface>,
  stems: List<Vector>,
  toward_sun: Vector,
  eye: Camera,
) {
  outlines = surfaces.map(surface => shadows.cast(surface, shadows.ground, toward_sun))

  <g class="ground-shadows" clip-path="url(#below-horizon)">
    <path d={eye.shapes(outlines)}/>
    for i, top in stems key i {
      line = eye.line([Vector { ..top, z: 0.0 }, top - toward_sun * (top.z / toward_sun.z)])
      <path class="of-stem" d={line} stroke-width={8.0 * eye.zoom}/>
    }
  </g>
}
