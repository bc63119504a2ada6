// Dragging in the picture, to turn a leaf, to tilt it or to walk around the plant.
import ../picture/camera { Point }
import ../rules/leaf { Pose }
import ./garden
import ./shown
import ./viewpoint

const tilt_per_unit = 0.45
const walk_per_unit = 0.4

pub type Target = blade(Int) | turn_knob | tilt_knob | ground

// A leaf turns with the pointer, as if both were on a level table at the height where it's held.
type Motion = turning(level: F64) | tilting | walking

// One pointer's drag, and how things stood when it began. `corner` is the picture's, in the window.
data Grip { pointer: Int, motion: Motion, corner: Point, start: Point, pose: Pose, bearing: F64 }

var grip: Grip? = none

// A press is heard by what's under it, and then by the picture, which knows where it is.
var pressed = Target.ground

pub live is_dragging = @grip is not none

pub fn press(target: Target) { @pressed = target }

// A drag is measured from where the picture was at first, so that scrolling is no part of it.
fn point_of(event: PointerEvent, corner: Point) -> Point {
  pixels = Point { x: event.client_x, y: event.client_y } - corner
  camera.point_in_picture(pixels, event.width, event.height)
}

pub fn begin(event: PointerEvent) {
  target = replace(edit @pressed, :ground)
  if event.button != 0 or (@grip is some(held) and held.pointer != event.id) { return }
  if target is :blade(leaf) { garden.select(leaf) }

  corner = Point { x: event.client_x - event.x, y: event.client_y - event.y }
  start = point_of(event, corner)
  pose = garden.poses[garden.selected]
  placed = garden.plot.leaves[garden.selected].placed(pose)
  motion: Motion = match target {
    _ if not shown.can_edit => :walking
    :blade(_) => :turning(viewpoint.eye.level_on(placed, start))
    :turn_knob => :turning(placed.tip().z)
    :tilt_knob => :tilting
    :ground => :walking
  }

  if motion != :walking {
    if garden.is_selected_pinned { return }
    garden.try_pose(pose)
  }

  @grip = Grip { pointer: event.id, motion, corner, start, pose, bearing: viewpoint.bearing }
}

pub fn follow(event: PointerEvent) {
  held = @grip else return

  // Something else may have settled the leaf, such as Undo or another finger.
  if event.id != held.pointer or (held.motion != :walking and not garden.is_trying) { return }

  point = point_of(event, held.corner)
  match held.motion {
    :turning(level) => {
      swept = viewpoint.eye.bearing_at(point, level) - viewpoint.eye.bearing_at(held.start, level)
      garden.try_pose(held.pose.moved(turn: whole(swept)))
    }
    :tilting =>
      garden.try_pose(held.pose.moved(tilt: whole((held.start.y - point.y) * tilt_per_unit)))
    :walking => viewpoint.walk_to(held.bearing + (point.x - held.start.x) * walk_per_unit)
  }
}

fn whole(degrees: F64) -> Int { degrees.round().to_int_clamped(-3600, 3600) }

pub fn end(event: PointerEvent) {
  if @grip?.pointer != event.id { return }
  @grip = none
  garden.settle()
}

pub fn interrupt(event: PointerEvent) {
  if @grip?.pointer == event.id { cancel() }
}

// Puts the leaf back where the drag found it.
pub fn cancel() {
  @grip = none
  garden.abandon()
}
