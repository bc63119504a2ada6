// The shadows that are drawn. They're cast by the same outlines that stop the sampled rays.
import ../rules/space { Surface, Vector }

pub const ground = Surface { corners: [Vector {}], normal: Vector { z: 1.0 } }

// The outline of a surface's shadow in another's plane, which is empty if it casts none there.
// Every outline runs the same way around, so that several can be filled as one path.
pub fn cast(caster: Surface, onto: Surface, toward_sun: Vector) -> List<Vector> {
  facing = onto.normal.dot(toward_sun)
  if facing.abs() < 0.000001 { return [] }

  var outline = List<Vector>()
  var from = caster.corners[caster.corners.size - 1]
  for to in caster.corners {
    // These are how far each end's shadow falls. Only what's on the sun's side casts one.
    (from_drop, to_drop) = (onto.height_of(from) / facing, onto.height_of(to) / facing)
    if (from_drop > 0.0) != (to_drop > 0.0) {
      outline.push(from + (to - from) * (from_drop / (from_drop - to_drop)))
    }

    if to_drop > 0.0 { outline.push(to - toward_sun * to_drop) }
    from = to
  }

  if runs_clockwise(outline, toward_sun) { outline.reverse() }
  outline
}

fn runs_clockwise(outline: [Vector], seen_from: Vector) -> Bool {
  var turning = 0.0
  for i, corner in outline {
    turning += corner.cross(outline[(i + 1) % outline.size]).dot(seen_from)
  }

  turning < 0.0
}

// A ball that a surface fits inside.
data Ball { center: Vector, radius: F64 }

fn ball_around(surface: Surface) -> Ball {
  center = (surface.corners[0] + surface.corners[surface.corners.size / 2]) / 2.0
  Ball { center, radius: surface.corners.map(corner => (corner - center).length()).max() else 0.0 }
}

fn Ball.is_in_line_with(self, other: Ball, direction: Vector) -> Bool {
  (@center - other.center).cross(direction).length() < @radius + other.radius
}

// The shadows on each leaf, where the leaves are the first of the surfaces. They can spill over
// its edge.
pub fn on_leaves(
  surfaces: [Surface],
  leaf_count: Size,
  toward_sun: Vector,
) -> List<List<List<Vector>>> {
  balls = surfaces.map(ball_around)
  List.filled_by(leaf_count, leaf => {
    var outlines = List<List<Vector>>()
    for i, caster in surfaces {
      if i == leaf or not balls[i].is_in_line_with(balls[leaf], toward_sun) { continue }
      outline = cast(caster, surfaces[leaf], toward_sun)
      if not outline.is_empty() { outlines.push(outline) }
    }

    outlines
  })
}
