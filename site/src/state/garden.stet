// The plot that's being played, and how its leaves are arranged.
import ../rules/leaf { Pose }
import ../rules/levels { Level }
import ../rules/pins { arrange }
import ../rules/plot { Plot }
import ../rules/seedling
import ./history
import ./saved

// How a plot stood at some moment. Another tab can move its leaves or dig it up at any time, so a
// drag, a history or a search only counts while the plot matches its snapshot.
pub data Snapshot { plot: Plot, poses: List<Pose> }

// The arrangement in the middle of a drag. It becomes one step of the history when the drag ends.
data Draft { start: Snapshot, poses: List<Pose> }

pub var level = saved.last_level
pub var opened: List<Level> = [saved.last_level]

var chosen_leaf = 0

// This goes up whenever a leaf is selected or a plot is opened, even if it's the same one again.
pub var selections = 0

var draft: Draft? = none

pub live plot = levels.plot_for(@level, saved.wild_seed)

// The leaf that the sliders and the keys move. Past the top leaf comes the bottom one again.
pub live selected = @chosen_leaf.floor_mod(@plot.leaves.size)

pub fn poses_in(place: Level, grown: Plot) -> List<Pose> {
  saved.arrangement(place) else seedling.huddle(grown.leaves.size)
}

pub live settled = poses_in(@level, @plot)
live snapshot = Snapshot { plot: @plot, poses: @settled }

live tried = if @draft?.start == @snapshot { @draft?.poses } else { none }
pub live poses = @tried else @settled

// A drag that another tab has ended doesn't go on if that tab puts the leaves back.
task forget_draft {
  run while @draft is not none and @tried is none

  @draft = none
}

pub live pinned = history.current.now.pinned
pub live is_selected_pinned = @pinned.has(@selected)

pub live record = saved.record(@level)
pub live help = saved.help(@level)

pub live is_trying = @tried is not none
pub live can_undo = history.current.can_undo() or @poses != @settled
pub live can_redo = history.current.can_redo() and @poses == @settled

pub fn open(chosen: Level) {
  settle()
  @selections += 1
  if chosen == @level { return }
  @level = chosen
  if not @opened.has(chosen) { @opened.push(chosen) }
  @chosen_leaf = 0
  saved.visit(chosen)
}

pub fn select(leaf: Int) {
  settle()
  @chosen_leaf = leaf
  @selections += 1
}

// Every move starts here, which is what keeps pinned leaves still.
fn try_poses(wanted: [Pose]) {
  @draft = Draft { start: @snapshot, poses: arrange(@pinned, @settled, wanted) }
}

// Moves the selected leaf for now, until `settle` or `abandon`.
pub fn try_pose(pose: Pose) {
  var moved = copy @poses
  moved[@selected] = pose
  try_poses(moved)
}

pub fn abandon() { @draft = none }

pub fn settle() {
  moved = copy @poses
  @draft = none
  if moved != @settled { history.change(it => it.move_to(moved)) }
}

pub fn toggle_pin() {
  settle()
  history.change(it => it.toggle_pin(@selected))
}

pub fn nudge(turn: Int = 0, tilt: Int = 0) {
  try_pose(@poses[@selected].moved(turn: turn, tilt: tilt))
  settle()
}

pub fn rearrange(all: [Pose]) {
  settle()

  // Saving a move that was under way can show that another tab has sown a different seedling.
  if all.size != @settled.size { return }
  try_poses(all)
  settle()
}

pub fn start_over() { rearrange(seedling.huddle(@plot.leaves.size)) }

pub fn undo() {
  settle()
  history.change(it => it.undo())
}

pub fn redo() {
  settle()
  history.change(it => it.redo())
}
