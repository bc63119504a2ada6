// The drawing of a leaf, for the seedling and for its neighbors.
import colors { Color }
import ../picture/camera { Camera }
import ../rules/leaf { Placed }
import ../rules/outline { Spot }
import ../rules/space { Vector }

pub view Blade(placed: Placed, eye: Camera, color: Color) {
  <path class="stalk" d={eye.line([placed.joint, placed.point_at(on_midrib(0.05))])}/>
  <path class="blade" d={eye.shape(placed.blade().corners)} fill={color}/>
  <path class="fold" d={eye.shape(one_half(placed))}/>
  <path class="veins" d={veins(placed, eye)}/>
}

fn on_midrib(along: F64) -> Spot { Spot { along, across: 0.0 } }

fn one_half(placed: Placed) -> List<Vector> {
  placed.leaf.outline.edge().filter(spot => spot.across >= 0.0).map(spot => placed.point_at(spot))
}

// Each pair of veins sweeps from the midrib most of the way to a corner of the edge.
fn veins(placed: Placed, eye: Camera) -> Text {
  var path = eye.line([placed.point_at(on_midrib(0.0)), placed.point_at(on_midrib(0.93))])
  for corner in [6, 8, 10, 12, 14] {
    end = placed.leaf.outline.edge()[corner]
    start = max(end.along - 0.24, 0.02)
    for side in [-0.8, 0.8] {
      bend = Spot { along: 0.65 * start + 0.35 * end.along, across: 0.55 * side * end.across }
      spots = [on_midrib(start), bend, Spot { along: end.along, across: side * end.across }]
      path += eye.line(spots.map(spot => placed.point_at(spot)))
    }
  }

  path
}
