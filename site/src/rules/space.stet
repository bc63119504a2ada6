// Places and directions in the garden. Lengths are in millimeters from the foot of the stem, with x
// pointing east, y north and z up.
pub data Vector { x: F64 = 0.0, y: F64 = 0.0, z: F64 = 0.0 }
pub Vector is vector

pub fn Vector.dot(self, other: Vector) -> F64 { @x * other.x + @y * other.y + @z * other.z }
pub fn Vector.length(self) -> F64 { @dot(self).sqrt() }

pub fn Vector.cross(self, other: Vector) -> Vector {
  Vector {
    x: @y * other.z - @z * other.y,
    y: @z * other.x - @x * other.z,
    z: @x * other.y - @y * other.x,
  }
}

// A direction, in degrees. The bearing goes clockwise from north, as on a compass, and the rise is
// the angle above the horizon.
pub data Heading { bearing: F64, rise: F64 = 0.0 }

// Three directions at right angles, as they seem to someone who stands along a heading and looks
// back at the stem.
pub data Frame { toward: Vector, right: Vector, up: Vector }

pub fn Heading.frame(self) -> Frame {
  (bearing, rise) = (@bearing.to_radians(), @rise.to_radians())
  toward = Vector { x: bearing.sin() * rise.cos(), y: bearing.cos() * rise.cos(), z: rise.sin() }
  right = Vector { x: -bearing.cos(), y: bearing.sin() }
  Frame { toward, right, up: toward.cross(right) }
}

// A flat shape that stops light, such as a leaf's blade or a board in a fence. Its corners go in
// order around its edge, and `normal` is a unit vector at right angles to it.
pub data Surface { corners: List<Vector>, normal: Vector }

// How far a point is from the surface's plane, which is negative behind it.
pub fn Surface.height_of(self, point: Vector) -> F64 { (point - @corners[0]).dot(@normal) }

pub fn Surface.area(self) -> F64 {
  var twice = Vector {}
  for i, corner in @corners { twice += corner.cross(@corners[(i + 1) % @corners.size]) }
  twice.length() / 2.0
}
