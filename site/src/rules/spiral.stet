// The regular spiral that a real sunflower's leaves follow.
import ./leaf { Pose }

// The golden angle, in tenths of a degree.
const golden_angle = 1375

// Each leaf is 137.5 degrees on from the one below it, to the nearest degree, and all have the
// lowest one's tilt.
pub fn from(lowest: Pose, leaf_count: Size) -> List<Pose> {
  claim result.size == leaf_count and is_regular(result)
  claim if leaf_count > 0 { result[0] == lowest }

  List.filled_by(leaf_count, i => lowest.moved(turn: (i * golden_angle + 5) / 10))
}

pub spec fn is_regular(poses: [Pose]) -> Bool {
  every i in 1..poses.size {
    137 <= (poses[i].turn - poses[i - 1].turn).floor_mod(360) <= 138
      and poses[i].tilt == poses[i - 1].tilt
      and is_within_half_a_degree(poses[i].turn - poses[0].turn, 275 * i)
  }
}

// Steps of 137 or 138 degrees could drift, so each leaf is also measured from the lowest. The exact
// angle is in half degrees, of which a step has 275 and a full turn 720.
spec fn is_within_half_a_degree(degrees: Int, exact: Int) -> Bool {
  (2 * degrees - exact).floor_mod(720) is 719 | 0 | 1
}

// So a spiral that always steps by 137 degrees isn't regular, and nor is one that steps by 138.
pub proof fn two_steps_make_275_degrees(poses: [Pose], i: Int) {
  require is_regular(poses) and 0 <= i < poses.size - 2 and i % 2 == 0
  claim (poses[i + 2].turn - poses[i].turn).floor_mod(360) == 275
}

expect from(Pose { turn: 100, tilt: 5 }, 5).map(pose => Int(pose.turn)) == [100, 238, 15, 153, 290]
