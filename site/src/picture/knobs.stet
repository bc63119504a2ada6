// Where the selected leaf's two knobs go. They sit side by side, and move as a pair.
import ../rules/leaf { Placed }
import ./area { Area, Shift }
import ./camera { Camera, Point }
import ./tag

pub const radius = 15.0

// How far each knob's middle is from the pair's.
pub const offset = 16.0

// How far the pair reaches from its middle, at its usual size.
const half_size = Point { x: offset + radius, y: radius }

// The space between a leaf's tip and the pair's edge, so that the knobs don't hide the tip.
const tip_gap = Point { x: 9.0, y: 9.0 }

// The knobs keep this far from anything else, which allows for their outlines.
const clearance = Point { x: 3.0, y: 3.0 }

// What the style sheet has made of the picture: the part that shows, what lies over that, and how
// large a knob and a leaf's number are.
pub data Room { frame: Area, covers: List<Area>, knob_scale: F64, tag_scale: F64 }

// The pair is wider than it's tall, so it goes further out beside a tip than above or below one.
pub fn beyond_tip(placed: Placed, eye: Camera) -> Point {
  tip = eye.project(placed.tip())
  outward = tip - eye.project(placed.joint)
  (step, distance) = (outward / max(outward.length(), 1.0), half_size + tip_gap)
  tip + Point { x: distance.x * step.x, y: distance.y * step.y }
}

// The nearest place to `wanted` where both knobs show whole, and cover no pinned leaf's number.
pub fn Room.clear_place(self, wanted: Point, pinned: [Placed], eye: Camera) -> Point {
  obstacles = @covers + pinned.flat_map(leaf => tag.areas(leaf, eye, @tag_scale))
  reach = half_size * @knob_scale + clearance
  shift = Area.around(wanted - reach, wanted + reach).way_clear(@frame, obstacles) else Shift {}
  wanted + Point { x: F64(shift.x), y: F64(shift.y) }
}
