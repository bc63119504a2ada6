// The leaves that the player wants left where they are.
import ./leaf { Pose }

// Leaves count from 0, at the bottom of the stem.
pub type Pins = Set<Int>

pub fn toggled(pins: Pins, leaf: Int) -> Pins {
  claim result.has(leaf) != pins.has(leaf)
  claim every other: Int { other == leaf or result.has(other) == pins.has(other) }

  var changed = pins
  if pins.has(leaf) { changed.swap_remove(leaf) } else { changed.add(leaf) }
  changed
}

// The plant that comes of asking for `wanted`, when the leaves are at `poses`.
pub fn arrange(pins: Pins, poses: [Pose], wanted: [Pose]) -> List<Pose> {
  require wanted.size == poses.size
  claim result.size == poses.size
  claim every leaf, pose in result {
    pose == if pins.has(leaf) { poses[leaf] } else { wanted[leaf] }
  }

  // No leaf that has moved was pinned, and a player with no pins gets just what they asked for.
  claim every leaf, pose in poses { result[leaf] == pose or not pins.has(leaf) }
  claim if pins.is_empty() { result == wanted }

  List.filled_by(poses.size, leaf => if pins.has(leaf) { poses[leaf] } else { wanted[leaf] })
}
