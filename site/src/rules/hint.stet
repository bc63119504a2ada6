// A better place for one or two of the player's leaves. The search only proposes it, and what it
// promises comes from a real day.
import ./day
import ./leaf { Pose }
import ./pins { Pins }
import ./plot { Plot }
import ./search

// `leaves` are those that it moves, from the lowest up. `poses` is the whole plant afterward.
pub type Hint {
  pub readonly plot: Plot,
  pub readonly leaves: List<Size>,
  pub readonly poses: List<Pose>,
  pub readonly total: Int,
}
  // A day scores exactly what was promised.
  claim @total == day.run(@plot, @poses).score.total

// This is none if no single move or trade of the free leaves helps.
pub fn find(plot: Plot, poses: List<Pose>, pinned: Pins = Set()) -> Hint? {
  // A hint is for this plot, beats this plant, and moves no leaf that it doesn't name.
  claim if result is some(hint) {
    identical(hint.plot, plot)
      and hint.total > day.run(plot, poses).score.total
      and hint.keeps_the_rest_of(poses)
  }

  // It never names a pinned leaf.
  claim if result is some(hint) {
    every leaf in hint.leaves { not pinned.has(leaf) }
  }

  // If it names two leaves, they trade poses.
  claim if result is some(hint) {
    match hint.leaves {
      [_] => true
      [lower, upper] =>
        lower < upper and hint.poses[lower] == poses[upper] and hint.poses[upper] == poses[lower]
      else => false
    }
  }

  var moved = poses
  leaves: List<Size> = match try search.best_change(plot, poses, pinned) {
    :move(leaf, pose) => {
      moved[leaf] = pose
      [leaf]
    }
    :trade(lower, upper) => {
      moved.swap(lower, upper)
      [lower, upper]
    }
  }

  total = day.run(plot, moved).score.total
  if total <= day.run(plot, poses).score.total { panic("the search has miscounted") }
  Hint { plot, leaves, poses: moved, total }
}

// Whether a plant differs from the hint's only in the leaves that the hint names.
spec fn Hint.keeps_the_rest_of(self, poses: [Pose]) -> Bool {
  poses.size == @poses.size
    and every leaf, pose in poses { @leaves.has(leaf) or pose == @poses[leaf] }
}

// Whether only the hint's own leaves have moved since it was given.
pub fn Hint.fits(self, plot: Plot, poses: [Pose]) -> Bool {
  claim result == (plot == @plot and @keeps_the_rest_of(poses))

  if plot != @plot or poses.size != @poses.size { return false }
  for leaf, pose in poses {
    if pose != @poses[leaf] and not @leaves.has(leaf) { return false }
  }

  true
}

// What has become of a hint, once a move is finished.
pub type Standing = open | found | lost

pub fn Hint.standing(self, plot: Plot, poses: List<Pose>, pinned: Pins = Set()) -> Standing {
  claim result
    == if plot != @plot or not @keeps_the_rest_of(poses) {
      Standing.lost
    } else if day.run(@plot, poses).score.total >= @total {
      Standing.found
    } else if any leaf, pose in poses { pinned.has(leaf) and pose != @poses[leaf] } {
      Standing.lost
    } else {
      Standing.open
    }

  // Following a hint that's still open always gains light, and undoes no work on another leaf.
  claim if result == :open {
    day.run(@plot, @poses).score.total > day.run(@plot, poses).score.total
      and every leaf, pose in poses { @leaves.has(leaf) or @poses[leaf] == pose }
  }

  // No pin keeps an open hint from giving the plant that it promised.
  claim if result == :open { pins.arrange(pinned, poses, @poses) == @poses }

  if not @fits(plot, poses) { return :lost }
  if day.run(@plot, poses).score.total >= @total { return :found }
  if pins.arrange(pinned, poses, @poses) == @poses { :open } else { :lost }
}
