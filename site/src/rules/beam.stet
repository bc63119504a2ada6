// Sunlight is sampled as a square grid of parallel rays, which is aimed at the plant.
import ./space { Frame, Heading, Surface, Vector }
import ./sun { Hour, Season }

const side = 96
pub const ray_count = side * side

// The middle of the grid passes through this point.
pub const aim = Vector { z: 200.0 }

// The gap between the rays of a sun that's straight overhead, in millimeters.
const closest_spacing = 7.0

// Rays are numbered row by row.
pub type Ray = Int where 0 <= it < ray_count

// A place where a ray would meet a surface, if nothing stopped it sooner. The distance is in
// micrometers, and grows as the ray travels.
pub data Crossing { ray: Ray, distance: Int }

// `middle` is the column, and also the row, that passes through the aim. It needn't be whole.
pub data Beam { frame: Frame, spacing: F64, middle: F64 = 47.5 }

// Every ray is worth the same, so a dimmer sun has its rays further apart. The grid shifts a little
// from hour to hour, so that no sliver of a leaf slips between the rays all day.
pub fn at_hour(season: Season, hour: Hour) -> Beam {
  claim identical(result.frame, season.sun_at(F64(hour)).frame())

  heading = season.sun_at(F64(hour))
  Beam {
    frame: heading.frame(),
    spacing: closest_spacing / sun.brightness(heading).sqrt(),
    middle: 47.0 + (F64(hour) * 0.618).floor_mod(1.0),
  }
}

// The point where a ray is, once it has gone that far.
pub fn Beam.point_at(self, crossing: Crossing) -> Vector {
  (column, row) = (F64(crossing.ray % side) - @middle, F64(crossing.ray / side) - @middle)
  sideways = (@frame.right * column + @frame.up * row) * @spacing
  aim + sideways - @frame.toward * (F64(crossing.distance) / 1000.0)
}

// A place as the sun sees it, counted in rays.
data Cell { column: F64, row: F64 }

fn Beam.cell_of(self, point: Vector) -> Cell {
  offset = (point - aim) / @spacing
  Cell { column: offset.dot(@frame.right) + @middle, row: offset.dot(@frame.up) + @middle }
}

// Whether some crossings go by their rays' numbers, and so have no ray twice.
pub spec fn are_in_order(met: [Crossing]) -> Bool {
  every later in 0..met.size {
    every earlier in 0..later { met[earlier].ray < met[later].ray }
  }
}

// Every ray that passes through a surface, from either side.
pub fn Beam.crossings(self, surface: Surface) -> List<Crossing> {
  claim are_in_order(result)

  var found = List<Crossing>()
  facing = surface.normal.dot(@frame.toward)
  if facing.abs() < 0.000001 { return found }

  // The surface is flat, so the distance to it changes evenly across the grid.
  at_aim = surface.height_of(aim) / facing
  per_column = surface.normal.dot(@frame.right) * @spacing / facing
  per_row = surface.normal.dot(@frame.up) * @spacing / facing

  // Along a row, the outline is entered and left by turns.
  cuts = cuts_by_rows(surface.corners.map(corner => @cell_of(corner)))
  for i in 0..cuts.size by 2 {
    invariant are_in_order(found)
    invariant if i < cuts.size {
      every crossing in found { crossing.ray < cuts[i].row * side + cuts[i].column }
    }

    row = cuts[i].row
    at_row = at_aim + per_row * (F64(row) - @middle)
    for column in cuts[i].column..cuts[i + 1].column {
      invariant every crossing in found { crossing.ray < row * side + column }

      distance = at_row + per_column * (F64(column) - @middle)
      found.push(Crossing {
        ray: row * side + column,
        distance: (distance * 1000.0).to_int_clamped(),
      })
    }
  }

  found
}

// A row or a column of the grid, or the edge that's past the last.
type Line = Int where 0 <= it <= side

// `column` is the first that's at or after the cut.
data Cut { row: Line, column: Line }

// Where an outline cuts the grid's rows, in reading order. Each row is cut an even number of times.
fn cuts_by_rows(outline: [Cell]) -> List<Cut> {
  claim every later in 0..result.size {
    every earlier in 0..later {
      (result[earlier].row, result[earlier].column) <= (result[later].row, result[later].column)
    }
  }

  var cuts = List<Cut>(), from = outline[outline.size - 1]
  for to in outline {
    for row in next_line(min(from.row, to.row))..next_line(max(from.row, to.row)) {
      share = (F64(row) - from.row) / (to.row - from.row)
      cuts.push(Cut { row, column: next_line(from.column + share * (to.column - from.column)) })
    }

    from = to
  }

  cuts.sort_by(cut => (cut.row, cut.column))
  cuts
}

// The first row or column of the grid that's at or after a place.
fn next_line(place: F64) -> Line { place.ceil().to_int_clamped(0, side) }
