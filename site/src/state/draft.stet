// The move that's under way, as in a drag. It shows at once, but isn't saved and is no step of Undo
// until it's settled.
import ../rules/leaf { Pose }
import ../rules/pins { arrange }
import ./garden { Snapshot }
import ./history

data Draft { start: Snapshot, leaf: Int, pose: Pose }

var latest: Draft? = none

live current = if @latest?.start == garden.snapshot { @latest } else { none }

pub live is_under_way = @current is not none

// The player's plant as it shows.
pub live poses: List<Pose> = match @current {
  some(move) => {
    var wanted = copy garden.settled
    wanted[move.leaf] = move.pose
    arrange(history.current.now.pinned, garden.settled, wanted)
  }
  none => garden.settled
}

// A move that another tab has ended doesn't go on if that tab puts the leaves back.
task forget_ended_move {
  run while @latest is not none and @current is none

  @latest = none
}

// Poses a leaf for now, until `settle` or `abandon`.
pub fn try_pose(leaf: Int, pose: Pose) { @latest = Draft { start: garden.snapshot, leaf, pose } }

pub fn abandon() { @latest = none }

pub fn settle() {
  moved = copy @poses
  @latest = none
  if moved != garden.settled { history.change(it => it.move_to(moved)) }
}
