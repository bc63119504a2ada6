type Place = Int where 0 <= it < 12
type Extent = Int where 1 <= it <= 6
data Piece { x: Place, y: Place, width: Extent, height: Extent }

fn Piece.area(self) -> Area {
  Area { left: @x, top: @y, right: @x + @width, bottom: @y + @height }
}

// The unit squares that it covers.
fn squares(area: Area) -> List<(Int, Int)> {
  var found = List<(Int, Int)>()
  for x in area.left..area.right {
    for y in area.top..area.bottom { found.push((x, y)) }
  }

  found
}

test "the way clear is as short as any, square by square" (piece: Piece, others: List<Piece>) {
  frame = Area { left: 2, top: 1, right: 13, bottom: 11 }
  obstacles = others.map(other => other.area())
  taken = Set.of(obstacles.flat_map(squares))
  free = Set.of(squares(frame).filter(square => not taken.has(square)))
  ways = squares(Area { left: -12, top: -12, right: 13, bottom: 13 })
    .filter(((dx, dy)) => squares(piece.area()).all(((x, y)) => free.has((x + dx, y + dy))))

  found = piece.area().way_clear(frame, obstacles)
  expect found.map(way => way.x * way.x + way.y * way.y)
    == ways.map(((x, y)) => x * x + y * y).min()
  if found is some(way) { expect ways.has((way.x, way.y)) }
}

expect Area.around(Point { x: -1.5, y: 2.0 }, Point { x: 3.1, y: 4.0 })
  == Area { left: -2, top: 2, right: 4, bottom: 4 }
