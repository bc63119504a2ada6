// The plot that's being played, and how its leaves are arranged.
import extra/undo { History }
import ../rules/leaf { Pose }
import ../rules/levels { Level }
import ../rules/seedling
import ./saved

pub var level = saved.last_level

var chosen_leaf = 0
var history = History<List<Pose>>.new()

// The arrangement in the middle of a drag. It becomes one step of the history when the drag ends.
var draft: List<Pose>? = none

pub live plot = levels.plot_for(@level, saved.wild_seed)

// The leaf that the sliders and the keys move. Past the top leaf comes the bottom one again.
pub live selected = @chosen_leaf.floor_mod(@plot.leaves.size)

live settled = saved.arrangement(@level) else seedling.huddle(@plot.leaves.size)

// Another tab can sow a new seedling in the middle of a drag.
pub live poses = if @draft is some(draft) and draft.size == @settled.size {
  draft
} else {
  @settled
}

pub live record = saved.record(@level)

pub live is_trying = @draft is not none
pub live can_undo = @history.can_undo() or @poses != @settled
pub live can_redo = @history.can_redo() and @poses == @settled

pub fn open(chosen: Level) {
  settle()
  if chosen == @level { return }
  @level = chosen
  @chosen_leaf = 0
  forget_history()
  saved.visit(chosen)
}

// This is also for when another tab has saved something, which Undo would otherwise wipe out.
pub fn forget_history() {
  @draft = none
  @history.clear()
}

pub fn select(leaf: Int) {
  settle()
  @chosen_leaf = leaf
}

// Moves the selected leaf for now, until `settle` or `abandon`.
pub fn try_pose(pose: Pose) {
  var moved = @poses
  moved[@selected] = pose
  @draft = moved
}

pub fn abandon() { @draft = none }

pub fn settle() {
  moved = @draft.take() else return
  if moved == @settled { return }
  @history.record(@settled)
  saved.set_arrangement(@level, moved)
}

pub fn nudge(turn: Int = 0, tilt: Int = 0) {
  try_pose(@poses[@selected].moved(turn: turn, tilt: tilt))
  settle()
}

pub fn rearrange(take all: List<Pose>) {
  settle()
  @draft = all
  settle()
}

pub fn start_over() { rearrange(seedling.huddle(@plot.leaves.size)) }

pub fn undo() {
  settle()
  var restored = copy @settled
  if @history.undo(edit restored) { saved.set_arrangement(@level, restored) }
}

pub fn redo() {
  settle()
  var restored = copy @settled
  if @history.redo(edit restored) { saved.set_arrangement(@level, restored) }
}
