const sample = Leaf { outline: :heart, height: 200.0, stalk: 20.0, length: 80.0, width: 60.0 }

test "a turn goes on around the stem, and a tilt stops at its limit" {
  expect Pose { turn: 350, tilt: 40 }.moved(turn: 15, tilt: 15) == Pose { turn: 5, tilt: 45 }
  expect Pose { turn: 5, tilt: -40 }.moved(turn: -15, tilt: -15) == Pose { turn: 350, tilt: -45 }
}

test "a leaf that's turned east and raised 30 degrees has its tip there" {
  tip = sample.placed(Pose { turn: 90, tilt: 30 }).tip()
  expect (tip - Vector { x: 86.6, z: 250.0 }).length() < 0.01
}

test "a blade is flat, and keeps its area in any pose" (outline: Outline, pose: Pose) {
  leaf = Leaf { ..sample, outline }
  blade = leaf.placed(pose).blade()
  expect blade.corners.all(corner => blade.height_of(corner).abs() < 0.001)
  expect blade.area().is_near(leaf.area(), 0.001)
}

test "each outline is about as long and as wide as its leaf says" {
  edge = each(Outline.all).edge()
  expect edge.map(spot => spot.along).max() == 1.0
  expect 0.9 < (edge.map(spot => spot.across).max() else 0.0) < 1.05
}
