// One tab's moves and pinnings in one plot, for Undo and Redo to go back and forth along.
import extra/undo { History }
import ./leaf { Pose }
import ./pins { Pins, arrange, toggled }
import ./plot { Plot }

// What a step of Undo brings back.
pub data Version { poses: List<Pose>, pinned: Pins = Set() }

pub type Trail {
  plot: Plot,
  pub readonly now: Version,
  history: History<Version>,
  has_had_pins: Bool = false,
}

pub fn Trail.new(take plot: Plot, take poses: List<Pose>) -> Trail {
  Trail { plot, now: Version { poses }, history: History<Version>.new() }
}

// A trail that's `set_aside` is `in_use` again if the leaves are put back. One that's `lost` isn't.
pub type Fate = in_use | set_aside | lost

// Whether a trail still counts, given the seedling and the poses that are saved for its plot.
// Another tab can change those at any time.
pub fn Trail.fate(self, plot: Plot, poses: [Pose]) -> Fate {
  if plot == @plot and poses == @now.poses { return :in_use }

  // Pins that have gone stay gone, so Undo and Redo mustn't be able to bring any back.
  if @has_had_pins { :lost } else { :set_aside }
}

// Sets the free leaves. If that moves none, it's no step.
pub fn Trail.move_to(edit self, wanted: [Pose]) {
  poses = arrange(@now.pinned, @now.poses, wanted)
  if poses != @now.poses { @step_to(Version { ..@now, poses }) }
}

pub fn Trail.toggle_pin(edit self, leaf: Int) {
  @step_to(Version { ..@now, pinned: toggled(@now.pinned, leaf) })
  @has_had_pins = true
}

fn Trail.step_to(edit self, take next: Version) { @history.record(replace(edit @now, next)) }

pub fn Trail.can_undo(self) -> Bool { @history.can_undo() }
pub fn Trail.can_redo(self) -> Bool { @history.can_redo() }

pub fn Trail.undo(edit self) { @history.undo(edit @now) }
pub fn Trail.redo(edit self) { @history.redo(edit @now) }
