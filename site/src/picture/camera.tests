import ../rules/leaf { Leaf, Pose, Turn }
import ../rules/outline { Spot }

const bare = Plot { leaves: [] }
const oval = Leaf { outline: :oval, height: 150.0, stalk: 20.0, length: 100.0, width: 80.0 }

test "from home, east is on the left, and the south and the sky are toward the top" {
  eye = wide_shot(bare, home.bearing)
  foot = eye.project(Vector {})
  expect eye.project(Vector { x: 50.0 }).x < foot.x
  expect eye.project(Vector { y: -50.0 }).y < foot.y
  expect eye.project(Vector { z: 50.0 }).y < foot.y
}

test "a place's bearing can be read back from the picture" (turn: Turn, orbit: Turn) {
  eye = close_up(Heading { bearing: F64(orbit), rise: each(12.0, 34.0, 90.0) })
  place = Heading { bearing: F64(turn) }.frame().toward * 80.0 + Vector { z: 210.0 }
  bearing = eye.bearing_at(eye.project(place), 210.0)
  expect bearing.round().to_int_clamped() % 360 == turn
}

test "the picture sits in the middle of a wide or a tall element" {
  expect point_in_picture(Point { x: 500.0, y: 0.0 }, 1000.0, 320.0) == Point { y: -320.0 }
  expect point_in_picture(Point { x: 380.0, y: 500.0 }, 380.0, 1000.0) == Point { x: 380.0 }
}

test "the height of a spot on a leaf can be read back from the picture" (pose: Pose, orbit: Turn) {
  eye = close_up(Heading { bearing: F64(orbit), rise: each(11.5, 34.0, 90.0) })
  leaf = oval.placed(pose)
  place = leaf.point_at(Spot { along: 0.2, across: 0.5 })
  level = eye.level_on(leaf, eye.project(place))
  is_edge_on = leaf.frame.up.dot(eye.frame.toward).abs() < 0.001
  expect is_edge_on or (level - place.z).abs() < 0.001
}

test "a leaf that's seen edge on, or nearly, is still held somewhere along it" {
  eye = close_up(Heading { bearing: 0.0, rise: 34.0 })
  pose = Pose { turn: each(0, 1), tilt: 34 }
  leaf = oval.placed(pose)
  beside = eye.project(leaf.tip()) + Point { y: each(-8.0, 0.0, 8.0) }
  expect leaf.joint.z <= eye.level_on(leaf, beside) <= leaf.tip().z
}
