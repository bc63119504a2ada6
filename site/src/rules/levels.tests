import ./beam
import ./leaf { Pose }

test "no two leaves of a seedling have the same height or size" (level: Level, seed: Int) {
  leaves = plot_for(level, seed).leaves
  expect Set.of(leaves.map(leaf => leaf.length.bits())).size == leaves.size
  expect Set.of(leaves.map(leaf => leaf.outline)).size >= 4
  for i in 1..leaves.size { expect leaves[i].height > leaves[i - 1].height }
}

// The beam is at least 47 rays of 7 mm to each side of its aim.
test "no pose puts a leaf in the ground, through a fence or outside the beam" (
  level: Level,
  seed: Int,
  pose: Pose,
) {
  for leaf in plot_for(level, seed).leaves {
    for corner in leaf.placed(pose).blade().corners {
      expect corner.z > 0.0 and corner.x.hypot(corner.y) < fence_distance
      expect (corner - beam.aim).length() < 329.0
    }
  }
}

test "the first plots are open, and each later one has something in the way" (seed: Int) {
  open = Level.all.filter(level => plot_for(level, seed).obstacles().is_empty())
  expect open == [:sprout, :open_bed]
}

test "only the wild patch changes with the seed" {
  expect Level.all.filter(level => plot_for(level, 1) != plot_for(level, 2)) == [:wild]
}

expect Level.sprout.next() == :open_bed and Level.wild.next() is none
