import ./leaf { Leaf, Pose }
import ./outline { Outline }

const overhead = Beam { frame: Heading { bearing: 180.0, rise: 90.0 }.frame(), spacing: 10.0 }

fn flat(z: F64, corners: [(F64, F64)]) -> Surface {
  Surface { corners: corners.map(((x, y)) => Vector { x, y, z }), normal: Vector { z: 1.0 } }
}

test "a card of 40 by 30 mm is crossed by 12 rays that are 10 mm apart" {
  card = flat(250.0, [(0.0, 0.0), (40.0, 0.0), (40.0, 30.0), (0.0, 30.0)])
  crossings = overhead.crossings(card)
  expect crossings.size == 12
  expect crossings.all(crossing => (crossing.distance + 50_000).abs() <= 1)
}

test "rays pass through a notch" {
  sides: List<(F64, F64)> = [(0.0, 0.0), (30.0, 0.0), (30.0, 20.0), (20.0, 20.0)]
  notched = flat(0.0, sides + [(20.0, 10.0), (10.0, 10.0), (10.0, 20.0), (0.0, 20.0)])
  expect overhead.crossings(notched).size == 5
}

test "a surface that's larger than the beam is crossed by each ray once" {
  roof = flat(0.0, [(-900.0, -900.0), (900.0, -900.0), (900.0, 900.0), (-900.0, 900.0)])
  expect overhead.crossings(roof).map(crossing => Int(crossing.ray))
    == List.filled_by(ray_count, i => i)
}

test "a surface that's edge on is crossed by none" {
  corners: List<Vector> = [Vector {}, Vector { x: 90.0 }, Vector { z: 90.0 }]
  expect overhead.crossings(Surface { corners, normal: Vector { y: 1.0 } }).is_empty()
}

test "crossings lie on a blade, and go with the area that it shows the sun" (
  outline: Outline,
  pose: Pose,
  season: Season,
  hour: Hour,
) {
  leaf = Leaf { outline, height: 200.0, stalk: 20.0, length: 140.0, width: 100.0 }
  (blade, beam) = (leaf.placed(pose).blade(), at_hour(season, hour))
  crossings = beam.crossings(blade)
  expect crossings.all(crossing => blade.height_of(beam.point_at(crossing)).abs() < 0.002)

  // The count can be out by about one row of rays along the blade.
  shown = leaf.area() * blade.normal.dot(beam.frame.toward).abs()
  expect (F64(crossings.size) - shown / beam.spacing.powi(2)).abs() < 20.0
}
