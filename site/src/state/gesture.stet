// Dragging, in the picture or on a slider, to turn a leaf, to tilt it or to walk around the plant.
import ../picture/camera { Point }
import ../rules/leaf { Pose }
import ./draft
import ./garden
import ./pinning
import ./selection
import ./shown
import ./viewpoint

const tilt_per_unit = 0.45
const walk_per_unit = 0.4

pub type Target = blade(Int) | turn_knob | tilt_knob | ground

pub table Angle | slider_id: Literal {
  turn          | "turn"
  tilt          | "tilt"
}

// What a drag in the picture does, and from what. A leaf turns with the pointer, as if both were on
// a level table at the height where it's held.
type Motion = turning(from: Pose, level: F64) | tilting(from: Pose) | walking(from_bearing: F64)

// `corner` is where the picture was in the window when the drag began, and `start` is where the
// pointer was in the picture.
data Pull { motion: Motion, corner: Point, start: Point }

type Drag = in_picture(Pull) | on_slider(Angle)

// Only one pointer drags at a time.
data Grip { pointer: Int, drag: Drag }

var grip: Grip? = none

// A press is heard by what's under it, and then by the picture, which knows where it is.
var pressed = Target.ground

// Whatever settles the leaf ends its drag, though the pointer is still down. A key can do that, and
// so can a hint, another finger or another tab.
live drag: Drag? = if draft.is_under_way or @is_walking { @grip?.drag } else { none }
live is_walking = @grip?.drag is some(:in_picture(pull)) and pull.motion is :walking(_)

pub live is_dragging = @drag is not none

// The slider that's being dragged.
pub live sliding: Angle? = if @drag is some(:on_slider(angle)) { angle } else { none }

pub fn press(target: Target) { @pressed = target }

// A drag is measured from where the picture was at first, so that scrolling is no part of it.
fn point_of(event: PointerEvent, corner: Point) -> Point {
  pixels = Point { x: event.client_x, y: event.client_y } - corner
  camera.point_in_picture(pixels, event.width, event.height)
}

fn can_begin(event: PointerEvent) -> Bool {
  event.button == 0 and (not @is_dragging or @grip?.pointer == event.id)
}

pub fn begin(event: PointerEvent) {
  target = replace(edit @pressed, :ground)
  if not can_begin(event) { return }
  if target is :blade(leaf) { selection.select(leaf) }

  corner = Point { x: event.client_x - event.x, y: event.client_y - event.y }
  start = point_of(event, corner)
  motion = motion_for(target, start)
  if motion is :walking(_) or take_leaf() {
    @grip = Grip { pointer: event.id, drag: :in_picture(Pull { motion, corner, start }) }
  }
}

fn motion_for(target: Target, start: Point) -> Motion {
  placed = garden.plot.leaves[selection.leaf].placed(selection.pose)
  match target {
    _ if not shown.can_edit => :walking(viewpoint.bearing)
    :blade(_) => :turning(selection.pose, viewpoint.eye.level_on(placed, start))
    :turn_knob => :turning(selection.pose, placed.tip().z)
    :tilt_knob => :tilting(selection.pose)
    :ground => :walking(viewpoint.bearing)
  }
}

pub fn begin_slide(angle: Angle, event: PointerEvent) {
  if can_begin(event) and shown.can_edit and take_leaf() {
    @grip = Grip { pointer: event.id, drag: :on_slider(angle) }
  }
}

// Starts a move of the selected leaf, or returns false if it's pinned.
fn take_leaf() -> Bool {
  if pinning.is_selected_pinned { return false }
  try_pose(selection.pose)
  true
}

fn try_pose(pose: Pose) { draft.try_pose(selection.leaf, pose) }

// A slider gives its own degrees, for a drag or a key.
pub fn try_angle(angle: Angle, degrees: Int) {
  pose = selection.pose
  try_pose(match angle {
    :turn => pose.moved(turn: degrees - pose.turn)
    :tilt => pose.moved(tilt: degrees - pose.tilt)
  })
}

pub fn follow(event: PointerEvent) {
  if @grip?.pointer != event.id { return }
  some(:in_picture(pull)) = @drag else return

  (start, point) = (pull.start, point_of(event, pull.corner))
  match pull.motion {
    :turning(from, level) => {
      swept = viewpoint.eye.bearing_at(point, level) - viewpoint.eye.bearing_at(start, level)
      try_pose(from.moved(turn: whole(swept)))
    }
    :tilting(from) => try_pose(from.moved(tilt: whole((start.y - point.y) * tilt_per_unit)))
    :walking(from) => viewpoint.walk_to(from + (point.x - start.x) * walk_per_unit)
  }
}

fn whole(degrees: F64) -> Int { degrees.round().to_int_clamped(-3600, 3600) }

pub fn end(event: PointerEvent) {
  if @grip?.pointer != event.id { return }
  @grip = none
  draft.settle()
}

pub fn interrupt(event: PointerEvent) {
  if @grip?.pointer == event.id { cancel() }
}

// Puts the leaf back where the drag found it.
pub fn cancel() {
  @grip = none
  draft.abandon()
}
