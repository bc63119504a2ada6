// Turns places in the garden into places in the picture, and back.
import ../rules/leaf { Placed }
import ../rules/plot { Plot }
import ../rules/space { Frame, Heading, Vector }

// The part of the picture that always shows. Its middle is at (0, 0), and y points down.
pub const width = 760.0
pub const height = 640.0

pub data Point { x: F64 = 0.0, y: F64 = 0.0 }
pub Point is vector

pub fn Point.length(self) -> F64 { @x.hypot(@y) }
pub fn Point.text(self) -> Text { "{@x.round_to(1)} {@y.round_to(1)}" }

// The picture is fitted into the middle of an element of any size. This takes pixels from that
// element's top left corner.
pub fn point_in_picture(pixels: Point, element_width: F64, element_height: F64) -> Point {
  scale = max(width / element_width, height / element_height)
  (pixels - Point { x: element_width, y: element_height } / 2.0) * scale
}

// The garden is first seen from the north side, so that the sun crosses behind it from left to
// right.
pub const home = Heading { bearing: 340.0, rise: 34.0 }

// There's no perspective, so what a camera sees from the sun is just what the sun lights.
// One of these is always called `eye`, since `camera` is this module.
pub data Camera { frame: Frame, focus: Vector, zoom: F64 }

const usual_zoom = 1.45

pub fn close_up(from: Heading, zoom: F64 = usual_zoom) -> Camera {
  Camera { frame: from.frame(), focus: Vector { z: 180.0 }, zoom }
}

// This stands back far enough to take in the neighbors and the fences. The foot of
// the stem stays in one place.
pub fn wide_shot(plot: Plot, bearing: F64) -> Camera {
  frame = Heading { ..home, bearing }.frame()
  tops =
    plot.fences.map(fence => fence.height + 140.0) + plot.neighbors.map(it => it.height + 240.0)
  zoom = min(usual_zoom, 510.0 / ((tops.max() else 1.0) * frame.up.z))
  Camera { frame, focus: Vector { z: 205.0 / (zoom * frame.up.z) }, zoom }
}

pub fn Camera.project(self, place: Vector) -> Point {
  offset = (place - @focus) * @zoom
  Point { x: offset.dot(@frame.right), y: -offset.dot(@frame.up) }
}

// One of the places that are drawn at this point. The rest are in line with it and the eye.
fn Camera.place_at(self, point: Point) -> Vector {
  @focus + (@frame.right * point.x - @frame.up * point.y) / @zoom
}

// The height of the spot on a leaf that's drawn at this point.
pub fn Camera.level_on(self, leaf: Placed, point: Point) -> F64 {
  (base, tip) = (leaf.joint.z, leaf.tip().z)

  // A leaf that's seen edge on has many spots at each point.
  facing = leaf.frame.up.dot(@frame.toward)
  if facing.abs() < 0.000001 { return (base + tip) / 2.0 }

  // Its number and its outline are drawn a little past its edge.
  seen = @place_at(point)
  level = seen.z - @frame.toward.z * leaf.blade().height_of(seen) / facing
  level.clamp(min(base, tip), max(base, tip))
}

// The compass bearing from the stem to the place at some height that's drawn at this point.
pub fn Camera.bearing_at(self, point: Point, level: F64) -> F64 {
  seen = @place_at(point)
  place = seen + @frame.toward * ((level - seen.z) / @frame.toward.z)
  place.x.atan2(place.y).to_degrees().floor_mod(360.0)
}

// These give a path's `d` attribute.
pub fn Camera.line(self, places: [Vector]) -> Text {
  "M" + places.map(place => @project(place).text()).join("L")
}

pub fn Camera.shape(self, corners: [Vector]) -> Text { @line(corners) + "Z" }

pub fn Camera.shapes(self, outlines: [List<Vector>]) -> Text {
  outlines.map(corners => @shape(corners)).join("")
}

// The dots only show if the path has round ends.
pub fn Camera.dots(self, places: [Vector]) -> Text {
  places.map(place => "M{@project(place).text()}h0").join("")
}

// The corners of a level circle around the stem.
pub fn ring(radius: F64, level: F64) -> List<Vector> {
  List.filled_by(
    72,
    i => Heading { bearing: 5.0 * F64(i) }.frame().toward * radius + Vector { z: level },
  )
}
