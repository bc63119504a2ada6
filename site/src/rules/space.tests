fn is_near(a: Vector, b: Vector) -> Bool { (a - b).length() < 0.000001 }

test "someone to the north, looking south, has the west on their right" {
  frame = Heading { bearing: 0.0 }.frame()
  expect is_near(frame.toward, Vector { y: 1.0 })
  expect is_near(frame.right, Vector { x: -1.0 })
  expect is_near(frame.up, Vector { z: 1.0 })
}

test "a bearing of 90 degrees is east, and a rise of 90 is straight up" {
  expect is_near(Heading { bearing: 90.0 }.frame().toward, Vector { x: 1.0 })
  expect is_near(Heading { bearing: 90.0, rise: 90.0 }.frame().toward, Vector { z: 1.0 })
}

test "a surface knows its area, and which side a point is on" {
  corners: List<Vector> = [Vector { z: 5.0 }, Vector { x: 3.0, z: 5.0 }, Vector { y: 4.0, z: 5.0 }]
  triangle = Surface { corners, normal: Vector { z: 1.0 } }
  expect triangle.area() == 6.0
  expect triangle.height_of(Vector { x: 9.0, z: 3.0 }) == -2.0
}
