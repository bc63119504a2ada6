import ../rules/beam
import ../rules/day
import ../rules/leaf { Pose }
import ../rules/levels { Level }
import ../rules/sun { Hour }

test "a board's shadow falls away from the sun, and only from the part above the ground" {
  corners: List<Vector> = [Vector { z: -10.0 }, Vector { y: 20.0, z: 10.0 }, Vector { z: 10.0 }]
  outline = cast(Surface { corners, normal: Vector { x: 1.0 } }, ground, Vector { x: 1.0, z: 1.0 })
  expect outline.size == 4
  for corner in [Vector {}, Vector { y: 10.0 }, Vector { x: -10.0, y: 20.0 }, Vector { x: -10.0 }] {
    expect outline.has(corner)
  }
}

// How many times some outlines go around a point. SVG fills it unless that's zero.
fn winding(outlines: [List<Vector>], point: Vector, normal: Vector) -> F64 {
  var angle = 0.0
  for outline in outlines {
    for i, corner in outline {
      (a, b) = (corner - point, outline[(i + 1) % outline.size] - point)
      angle += a.cross(b).dot(normal).atan2(a.dot(b))
    }
  }

  (angle.to_degrees() / 360.0).round()
}

test "a shadow is drawn just where a leaf's rays are stopped" {
  set_time_limit(120s)
  plot = levels.plot_for(each(Level.open_bed, :corner, :autumn), 1)
  hour: Hour = each(7, 10, 12, 16)
  poses = List.filled_by(plot.leaves.size, i => Pose { turn: i * 47 % 360, tilt: i * 37 % 91 - 45 })
  (rays, surfaces) = (beam.at_hour(plot.season, hour), plot.surfaces(poses))
  exposure = day.expose(plot, poses, hour)
  for leaf, outlines in on_leaves(surfaces, poses.size, rays.frame.toward) {
    for crossing in exposure.crossings[leaf] {
      is_shaded = winding(outlines, rays.point_at(crossing), surfaces[leaf].normal) != 0.0
      expect is_shaded == (exposure.hits[crossing.ray]?.surface != leaf)
    }
  }
}
