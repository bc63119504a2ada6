import ../rules/leaf { Turn }

const bare = Plot { leaves: [] }

test "from home, east is on the left, and the south and the sky are toward the top" {
  camera = wide_shot(bare, home.bearing)
  foot = camera.project(Vector {})
  expect camera.project(Vector { x: 50.0 }).x < foot.x
  expect camera.project(Vector { y: -50.0 }).y < foot.y
  expect camera.project(Vector { z: 50.0 }).y < foot.y
}

test "a place's bearing can be read back from the picture" (turn: Turn, orbit: Turn) {
  camera = close_up(Heading { bearing: F64(orbit), rise: each(12.0, 34.0, 90.0) })
  place = Heading { bearing: F64(turn) }.frame().toward * 80.0 + Vector { z: 210.0 }
  bearing = camera.bearing_at(camera.project(place), 210.0)
  expect bearing.round().to_int_clamped() % 360 == turn
}

test "the picture sits in the middle of a wide or a tall element" {
  expect point_in_picture(Point { x: 500.0, y: 0.0 }, 1000.0, 320.0) == Point { y: -320.0 }
  expect point_in_picture(Point { x: 380.0, y: 500.0 }, 380.0, 1000.0) == Point { x: 380.0 }
}
