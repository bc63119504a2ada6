// The layout of a leaf's number, and of the pin that's beside it while it's pinned.
import ../rules/leaf { Placed }
import ../rules/outline { Spot }
import ./area { Area }
import ./camera { Camera, Point }

// `middle` is measured from the tag's place.
pub data Disc { middle: Point, radius: F64 }

pub const number = Disc { middle: Point {}, radius: 9.0 }
pub const pin = Disc { middle: Point { x: 13.0, y: -8.0 }, radius: 8.0 }

// The pin's icon is a square in the middle of its disc.
pub const icon_size = 12.0
pub const icon_corner = pin.middle - Point { x: icon_size, y: icon_size } / 2.0

pub fn place(placed: Placed, eye: Camera) -> Point {
  eye.project(placed.point_at(Spot { along: 0.7, across: 0.0 }))
}

// What a pinned leaf's number and pin cover, if they're drawn at this scale.
pub fn areas(placed: Placed, eye: Camera, scale: F64) -> List<Area> {
  [number, pin].map(disc => {
    middle = place(placed, eye) + disc.middle * scale
    reach = Point { x: disc.radius, y: disc.radius } * scale
    Area.around(middle - reach, middle + reach)
  })
}
