// The hint that the player has asked for, and how much of it has been given away.
import worker
import ../rules/hint { Hint, Standing }
import ../rules/pins { Pins }
import ../rules/progress { Help }
import ./draft
import ./garden { Snapshot }
import ./moves
import ./pinning
import ./saved
import ./selection
import ./shown

// A hint's leaves are `named` first, and then `placed`.
pub type Stage = idle | searching | stuck(untried: Pins) | named(Hint) | placed(Hint) | found

// The last stage that was reached, and how the plot stood then.
var reached = Stage.idle
var reached_at: Snapshot? = none

live now = Snapshot { plot: garden.plot, poses: draft.poses }

// This scores a whole day, so it's kept apart from the poses of a move that's under way.
live standing: Standing? = match @reached {
  :named(given) | :placed(given) =>
    given.standing(garden.plot, garden.settled, pinned: pinning.pinned)
  else => none
}

// This follows the plant, so that a hint can't be drawn or taken once it's untrue.
pub live stage: Stage = match @reached {
  :named(given) | :placed(given) => match @standing {
    _ if not given.fits(garden.plot, draft.poses) => :idle
    some(:open) => @reached
    some(:found) => :found
    else => :idle
  }
  :stuck(untried) if not pinning.pinned.has_all(untried) => :idle
  else => if @reached_at == @now { @reached } else { :idle }
}

fn reach(next: Stage) {
  @reached_at = @now
  @reached = next
}

// A hint that has ended doesn't come back with the plant that it was for.
task keep_ended {
  run while @stage != @reached

  reach(copy @stage)
}

// A hint is hidden while a day plays or another plant is shown.
pub live visible: Stage = if shown.can_edit { @stage } else { :idle }

pub table Step | label: Str {
  ask          | "Hint"
  show         | "Show me"
  move         | "Move it"
}

pub live step: Step = match @stage {
  :named(_) => :show
  :placed(_) => :move
  else => :ask
}

pub fn take_step() {
  if not shown.can_edit { return }

  // A move that's under way, or another tab's that wasn't heard, may end the hint first.
  offered = @step
  draft.settle()
  saved.catch_up()
  if @step != offered { return }

  match copy @stage {
    :named(given) => reach(:placed(given))
    :placed(given) => {
      moves.rearrange(given.poses)
      reach(:idle)
    }
    else => reach(:searching)
  }
}

task search {
  run while @stage == :searching
  restart on @reached_at, pinning.pinned

  (plot, poses, pinned) = (garden.plot, draft.poses, pinning.pinned)
  from_worker = await worker.run(() => hint.find(plot, poses, pinned: pinned))
  answer = from_worker else hint.find(plot, poses, pinned: pinned)

  // It isn't counted until it can be seen.
  await until shown.can_edit
  saved.catch_up()
  if @stage != :searching { return }

  given = answer else return reach(:stuck(pinned))
  saved.add_help(garden.level, saved.wild_seed, Help { hints: 1 })
  selection.select(given.leaves[0])
  reach(:named(given))
}
