// The moves that are over at once. Each finishes any that's under way.
import ../rules/leaf { Pose }
import ../rules/seedling
import ../rules/trail { Trail }
import ./draft
import ./garden
import ./history
import ./selection

pub fn take_step(step: fn(edit Trail)) {
  draft.settle()
  history.change(step)
}

// In the middle of a drag, this is part of the same step of Undo.
pub fn nudge(turn: Int = 0, tilt: Int = 0) {
  draft.try_pose(selection.leaf, selection.pose.moved(turn: turn, tilt: tilt))
  draft.settle()
}

pub fn rearrange(all: [Pose]) {
  // Saving a move that was under way can show that another tab has sown a different seedling.
  take_step(it => if all.size == garden.settled.size { it.move_to(all) })
}

pub fn start_over() { rearrange(seedling.huddle(garden.plot.leaves.size)) }

// A move that's under way counts as the latest step.
live has_moved = draft.poses != garden.settled
pub live can_undo = history.current.can_undo() or @has_moved
pub live can_redo = history.current.can_redo() and not @has_moved

pub fn undo() { take_step(it => it.undo()) }
pub fn redo() { take_step(it => it.redo()) }
