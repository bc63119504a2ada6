// This tab's trail in each plot. Every finished move, pinning, Undo and Redo goes through here.
import ../rules/levels { Level }
import ../rules/trail { Fate, Trail }
import ./garden
import ./saved

var trails = Map<Level, Trail>()

fn fate_of(level: Level, kept: Trail) -> Fate {
  plot = levels.plot_for(level, saved.wild_seed)
  kept.fate(plot, garden.poses_in(level, plot))
}

// The open plot's trail. One that's set aside is kept until this tab takes a step there.
pub live current = match @trails.get(garden.level) {
  some(kept) if kept.fate(garden.plot, garden.settled) == :in_use => kept
  else => Trail(garden.plot, garden.settled)
}

task forget_lost_trails {
  run while @trails.any((level, kept) => fate_of(level, kept) == :lost)

  @trails.retain((level, kept) => fate_of(level, kept) != :lost)
}

// Takes a step along the open plot's trail, and saves where that leaves the leaves.
pub fn change(step: fn(edit Trail)) {
  var next = copy @current
  step(edit next)
  if next.now == @current.now { return }
  poses = copy next.now.poses
  @trails[garden.level] = next

  // Pins aren't saved, and a seedling that has only been pinned is still untouched.
  if poses != garden.settled { saved.set_arrangement(garden.level, poses) }
}
