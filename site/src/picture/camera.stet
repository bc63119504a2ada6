// Turns places in the garden into places in the picture, and back.
import ../rules/plot { Plot }
import ../rules/space { Frame, Heading, Vector }

// The part of the picture that always shows. Its middle is at (0, 0), and y points down.
pub const width = 760.0
pub const height = 640.0

pub data Point { x: F64 = 0.0, y: F64 = 0.0 }
pub Point is vector

pub fn Point.length(self) -> F64 { @x.hypot(@y) }
pub fn Point.text(self) -> Text { "{@x.round_to(1)} {@y.round_to(1)}" }

// The picture is fitted into the middle of an element of any size. This takes pixels from that
// element's top left corner.
pub fn point_in_picture(pixels: Point, element_width: F64, element_height: F64) -> Point {
  scale = max(width / element_width, height / element_height)
  (pixels - Point { x: element_width, y: element_height } / 2.0) * scale
}

// The garden is first seen from the north, so that the sun crosses behind it from left to right.
pub const home = Heading { bearing: 0.0, rise: 34.0 }

// There's no perspective, so what a camera sees from the sun is just what the sun lights.
pub data Camera { frame: Frame, focus: Vector, zoom: F64 }

// A camera stands back to take in tall things, but has no need to when it looks straight down.
pub fn looking_at(plot: Plot, from: Heading) -> Camera {
  heights = plot.fences.map(fence => fence.height) + plot.neighbors.map(it => it.height + 60.0)
  tallest = max(heights.max() else 0.0, 270.0)
  steepness = ((from.rise - home.rise) / (90.0 - home.rise)).clamp(0.0, 1.0)
  far = 1.42 - 0.0016 * (tallest - 270.0)
  Camera {
    frame: from.frame(),
    focus: Vector { z: 175.0 + 0.3 * (tallest - 270.0) * (1.0 - steepness) },
    zoom: far + (1.42 - far) * steepness,
  }
}

pub fn Camera.project(self, place: Vector) -> Point {
  offset = (place - @focus) * @zoom
  Point { x: offset.dot(@frame.right), y: -offset.dot(@frame.up) }
}

// The compass bearing from the stem to the place at some height that's drawn at this point.
pub fn Camera.bearing_at(self, point: Point, level: F64) -> F64 {
  seen = @focus + (@frame.right * point.x - @frame.up * point.y) / @zoom
  place = seen + @frame.toward * ((level - seen.z) / @frame.toward.z)
  place.x.atan2(place.y).to_degrees().floor_mod(360.0)
}

// These give a path's `d` attribute.
pub fn Camera.line(self, places: [Vector]) -> Text {
  "M" + places.map(place => @project(place).text()).join("L")
}

pub fn Camera.shape(self, corners: [Vector]) -> Text { @line(corners) + "Z" }

pub fn Camera.shapes(self, outlines: [List<Vector>]) -> Text {
  outlines.map(corners => @shape(corners)).join("")
}

// The dots only show if the path has round ends.
pub fn Camera.dots(self, places: [Vector]) -> Text {
  places.map(place => "M{@project(place).text()}h0").join("")
}

// The corners of a level circle around the stem.
pub fn ring(radius: F64, level: F64) -> List<Vector> {
  List.filled_by(
    72,
    i => Heading { bearing: 5.0 * F64(i) }.frame().toward * radius + Vector { z: level },
  )
}
