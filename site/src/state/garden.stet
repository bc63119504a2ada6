// The plot that's being played, and how its leaves are arranged.
import extra/undo { History }
import ../rules/leaf { Pose }
import ../rules/levels { Level }
import ../rules/seedling

pub var level = Level.sprout

// The leaf that the sliders and the keys move.
pub var selected = 0

var arranged = Map<Level, List<Pose>>()
var history = History<List<Pose>>.new()

// The arrangement in the middle of a drag. It becomes one step of the history when the drag ends.
var draft: List<Pose>? = none

pub live plot = levels.plot_for(@level, 1)
live settled = @arranged.get(@level) else seedling.huddle(@plot.leaves.size)
pub live poses = @draft else @settled
pub live is_trying = @draft is not none
pub live can_undo = @history.can_undo() or @poses != @settled
pub live can_redo = @history.can_redo() and @poses == @settled

pub fn open(chosen: Level) {
  settle()
  if chosen == @level { return }
  @level = chosen
  @selected = 0
  @history.clear()
}

// Past the top leaf comes the bottom one again.
pub fn select(leaf: Int) {
  settle()
  @selected = leaf.floor_mod(@plot.leaves.size)
}

// Moves the selected leaf for now, until `settle` or `abandon`.
pub fn try_pose(pose: Pose) {
  var moved = @poses
  moved[@selected] = pose
  @draft = moved
}

pub fn abandon() { @draft = none }

pub fn settle() {
  moved = @draft.take() else return
  if moved == @settled { return }
  @history.record(@settled)
  @arranged[@level] = moved
}

pub fn nudge(turn: Int = 0, tilt: Int = 0) {
  try_pose(@poses[@selected].moved(turn: turn, tilt: tilt))
  settle()
}

pub fn rearrange(take all: List<Pose>) {
  settle()
  @draft = all
  settle()
}

pub fn start_over() { rearrange(seedling.huddle(@plot.leaves.size)) }

pub fn undo() {
  settle()
  var restored = @settled
  if @history.undo(edit restored) { @arranged[@level] = restored }
}

pub fn redo() {
  settle()
  var restored = @settled
  if @history.redo(edit restored) { @arranged[@level] = restored }
}
