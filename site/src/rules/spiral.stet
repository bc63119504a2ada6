// The regular spiral that a real sunflower's leaves follow.
import ./leaf { Pose }

// The golden angle, in tenths of a degree.
const golden_angle = 1375

// Each leaf is 137.5 degrees on from the one below it, to the nearest degree, and all have the
// lowest one's tilt.
pub fn from(lowest: Pose, leaf_count: Size) -> List<Pose> {
  claim result.size == leaf_count and is_regular(result)

  List.filled_by(leaf_count, i => lowest.moved(turn: (i * golden_angle + 5) / 10))
}

pub spec fn is_regular(poses: [Pose]) -> Bool {
  every i in 1..poses.size {
    137 <= (poses[i].turn - poses[i - 1].turn).floor_mod(360) <= 138
      and poses[i].tilt == poses[i - 1].tilt
  }
}

expect from(Pose { turn: 100, tilt: 5 }, 5).map(pose => Int(pose.turn)) == [100, 238, 15, 153, 290]
