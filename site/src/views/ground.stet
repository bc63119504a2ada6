// The round bed that the seedling grows in, with a compass on it.
import random
import ../picture/camera { Camera, ring }
import ../rules/space { Heading, Vector }

const radius = 300.0
const soil_radius = 185.0
const thickness = 26.0

const compass: List<(Text, F64)> = [("N", 0.0), ("E", 90.0), ("S", 180.0), ("W", 270.0)]
const pebbles = scatter(46, 25.0, soil_radius - 10.0)
const tufts = scatter(70, soil_radius + 12.0, radius - 12.0)

fn scatter(count: Size, nearest: F64, furthest: F64) -> List<Vector> {
  var rng = random.new(count)
  List.filled_by(
    count,
    _ => on_ground(360.0 * rng.float(), nearest + (furthest - nearest) * rng.float()),
  )
}

fn on_ground(bearing: F64, distance: F64) -> Vector {
  Heading { bearing }.frame().toward * distance
}

fn tuft(camera: Camera, root: Vector) -> Text {
  lean = camera.frame.right * 5.0
  camera.line([root - lean + Vector { z: 9.0 }, root, root + lean + Vector { z: 13.0 }])
}

pub view Ground(camera: Camera) {
  <g aria-hidden="true">
    <path class="earth" d={camera.shape(ring(radius, -thickness))}/>
    <path class="earth" d={camera.shape(ring(radius, -thickness / 2.0))}/>
    <path class="lawn" d={camera.shape(ring(radius, 0.0))}/>
    <path class="soil" d={camera.shape(ring(soil_radius, 0.0))}/>
    <path class="pebbles" d={pebbles.map(pebble => camera.line([pebble]) + "h2").join("")}/>
    <path class="tufts" d={tufts.map(root => tuft(camera, root)).join("")}/>
    for (letter, bearing) in compass key letter {
      at = camera.project(on_ground(bearing, soil_radius - 24.0))
      <text class="compass" x={at.x} y={at.y}>{letter}</text>
    }
  </g>
}
