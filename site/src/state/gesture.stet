// Dragging, in the picture or on a slider, to turn a leaf, to tilt it or to walk around the plant.
import ../picture/camera { Point }
import ../rules/leaf { Pose }
import ./draft
import ./garden
import ./pinning
import ./selection
import ./shown
import ./viewpoint

const tilt_per_unit = 0.45
const walk_per_unit = 0.4

pub type Target = blade(Int) | turn_knob | tilt_knob | ground
pub type Angle = turn | tilt

// A leaf turns with the pointer, as if both were on a level table at the height where it's held.
type Motion = turning(level: F64) | tilting | walking | sliding(Angle)

// One pointer's drag, and how things stood when it began. `corner` is the picture's, in the window.
data Grip { pointer: Int, motion: Motion, corner: Point, start: Point, pose: Pose, bearing: F64 }

var grip: Grip? = none

// A press is heard by what's under it, and then by the picture, which knows where it is.
var pressed = Target.ground

// Whatever settles the leaf ends its drag, though the pointer is still down. A key can do that, and
// so can a hint, another finger or another tab.
pub live is_dragging = @grip is some(held) and (held.motion == :walking or draft.is_under_way)

// The slider that's being dragged.
pub live sliding: Angle? = if @is_dragging and @grip?.motion is some(:sliding(angle)) {
  angle
} else {
  none
}

pub fn press(target: Target) { @pressed = target }

// A drag is measured from where the picture was at first, so that scrolling is no part of it.
fn point_of(event: PointerEvent, corner: Point) -> Point {
  pixels = Point { x: event.client_x, y: event.client_y } - corner
  camera.point_in_picture(pixels, event.width, event.height)
}

fn corner_of(event: PointerEvent) -> Point {
  Point { x: event.client_x - event.x, y: event.client_y - event.y }
}

fn can_begin(event: PointerEvent) -> Bool {
  event.button == 0 and (not @is_dragging or @grip?.pointer == event.id)
}

pub fn begin(event: PointerEvent) {
  target = replace(edit @pressed, :ground)
  if not can_begin(event) { return }
  if target is :blade(leaf) { selection.select(leaf) }

  placed = garden.plot.leaves[selection.leaf].placed(selection.pose)
  motion: Motion = match target {
    _ if not shown.can_edit => :walking
    :blade(_) => :turning(viewpoint.eye.level_on(placed, point_of(event, corner_of(event))))
    :turn_knob => :turning(placed.tip().z)
    :tilt_knob => :tilting
    :ground => :walking
  }

  take_hold(event, motion)
}

pub fn begin_slide(angle: Angle, event: PointerEvent) {
  if can_begin(event) and shown.can_edit { take_hold(event, :sliding(angle)) }
}

fn take_hold(event: PointerEvent, motion: Motion) {
  pose = selection.pose
  if motion != :walking {
    if pinning.is_selected_pinned { return }
    draft.try_pose(selection.leaf, pose)
  }

  corner = corner_of(event)
  start = point_of(event, corner)
  @grip = Grip { pointer: event.id, motion, corner, start, pose, bearing: viewpoint.bearing }
}

pub fn try_angle(angle: Angle, degrees: Int) {
  pose = selection.pose
  draft.try_pose(selection.leaf, match angle {
    :turn => pose.moved(turn: degrees - pose.turn)
    :tilt => pose.moved(tilt: degrees - pose.tilt)
  })
}

pub fn follow(event: PointerEvent) {
  held = @grip else return
  if event.id != held.pointer or not @is_dragging { return }

  point = point_of(event, held.corner)
  match held.motion {
    :turning(level) => {
      swept = viewpoint.eye.bearing_at(point, level) - viewpoint.eye.bearing_at(held.start, level)
      draft.try_pose(selection.leaf, held.pose.moved(turn: whole(swept)))
    }
    :tilting => draft.try_pose(
      selection.leaf,
      held.pose.moved(tilt: whole((held.start.y - point.y) * tilt_per_unit)),
    )
    :walking => viewpoint.walk_to(held.bearing + (point.x - held.start.x) * walk_per_unit)
    :sliding(_) => {}
  }
}

fn whole(degrees: F64) -> Int { degrees.round().to_int_clamped(-3600, 3600) }

pub fn end(event: PointerEvent) {
  if @grip?.pointer != event.id { return }
  @grip = none
  draft.settle()
}

pub fn interrupt(event: PointerEvent) {
  if @grip?.pointer == event.id { cancel() }
}

// Puts the leaf back where the drag found it.
pub fn cancel() {
  @grip = none
  draft.abandon()
}
