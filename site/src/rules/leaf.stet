// A leaf, and where its blade is once it has been turned and tilted.
import json { Json }
import ./outline { Outline, Spot }
import ./space { Frame, Heading, Surface, Vector }

pub const max_tilt = 45

// The compass bearing that a leaf points along, in degrees.
pub type Turn = Int where 0 <= it < 360

// How many degrees a leaf's tip is raised. A leaf that droops has a negative tilt.
pub type Tilt = Int where -max_tilt <= it <= max_tilt

// All that a player can change about a leaf.
pub data Pose { turn: Turn, tilt: Tilt = 0 }
pub Pose is Json

// Turns go on around the stem, and tilts stop at their limit.
pub fn Pose.moved(self, turn: Int = 0, tilt: Int = 0) -> Pose {
  Pose { turn: (@turn + turn).floor_mod(360), tilt: (@tilt + tilt).clamp(-max_tilt, max_tilt) }
}

// `height` is where the leaf's stalk leaves the stem. `length` and `width` are the blade's.
pub data Leaf { outline: Outline, height: F64, stalk: F64, length: F64, width: F64 }

// A leaf in its place in the garden. It's flat, and hinges where its stalk joins the stem.
pub data Placed { leaf: Leaf, joint: Vector, frame: Frame }

// `foot` is where the leaf's stem stands, if that isn't in the middle of the garden.
pub fn Leaf.placed(self, pose: Pose, foot: Vector = Vector {}) -> Placed {
  heading = Heading { bearing: F64(pose.turn), rise: F64(pose.tilt) }
  Placed { leaf: self, joint: foot + Vector { z: @height }, frame: heading.frame() }
}

pub fn Placed.point_at(self, spot: Spot) -> Vector {
  outward = @leaf.stalk + spot.along * @leaf.length
  @joint + @frame.toward * outward + @frame.right * (spot.across * @leaf.width / 2.0)
}

pub fn Placed.tip(self) -> Vector { @point_at(Spot { along: 1.0, across: 0.0 }) }

pub fn Placed.blade(self) -> Surface {
  Surface { corners: @leaf.outline.edge().map(spot => @point_at(spot)), normal: @frame.up }
}

pub fn Leaf.area(self) -> F64 { @placed(Pose { turn: 0 }).blade().area() }
