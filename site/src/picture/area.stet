// Upright rectangles in the picture, and how to move one out of the way of others.
import ./camera { Point }

pub data Area { left: Int, top: Int, right: Int, bottom: Int }
pub data Shift { x: Int = 0, y: Int = 0 }

// The smallest area that takes in both corners.
pub fn Area.around(top_left: Point, bottom_right: Point) -> Area {
  Area {
    left: top_left.x.floor().to_int_clamped(),
    top: top_left.y.floor().to_int_clamped(),
    right: bottom_right.x.ceil().to_int_clamped(),
    bottom: bottom_right.y.ceil().to_int_clamped(),
  }
}

spec fn Area.has(self, x: Int, y: Int) -> Bool { @left <= x < @right and @top <= y < @bottom }

fn Area.shifted(self, by: Shift) -> Area {
  Area { left: @left + by.x, top: @top + by.y, right: @right + by.x, bottom: @bottom + by.y }
}

fn Area.overlaps(self, other: Area) -> Bool {
  @left < other.right and other.left < @right and @top < other.bottom and other.top < @bottom
}

fn Area.is_clear(self, frame: Area, obstacles: [Area]) -> Bool {
  frame.left <= @left
    and @right <= frame.right
    and frame.top <= @top
    and @bottom <= frame.bottom
    and obstacles.all(obstacle => not @overlaps(obstacle))
}

fn Shift.squared_length(self) -> Int { @x * @x + @y * @y }

// The shortest move that puts this inside the frame and off every obstacle, if any does.
pub fn Area.way_clear(self, frame: Area, obstacles: [Area]) -> Shift? {
  claim if result is some(shift) { @shifted(shift).is_clear(frame, obstacles) }
  claim if @is_clear(frame, obstacles) { result == Shift {} }

  // No spot that it then covers is out of the picture, or on an obstacle.
  claim if result is some(shift) {
    every x in @left + shift.x..@right + shift.x {
      every y in @top + shift.y..@bottom + shift.y {
        frame.has(x, y) and not obstacles.any(obstacle => obstacle.has(x, y))
      }
    }
  }

  if @is_clear(frame, obstacles) { return Shift {} }

  // In each direction, the shortest move either goes nowhere or stops against an edge.
  across = obstacles.flat_map(it => [it.left - @right, it.right - @left])
    + [0, frame.left - @left, frame.right - @right]
  down = obstacles.flat_map(it => [it.top - @bottom, it.bottom - @top])
    + [0, frame.top - @top, frame.bottom - @bottom]
  across
    .flat_map(x => down.map(y => Shift { x, y }))
    .filter(shift => @shifted(shift).is_clear(frame, obstacles))
    .min_by(shift => shift.squared_length())
}
