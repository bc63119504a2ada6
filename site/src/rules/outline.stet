// The shapes that a leaf's blade can have.
pub table Outline | is_toothed: Bool {
  heart           | true
  spade           | true
  oval            | false
  lance           | false
  round           | false
}

// A place on a blade. `along` goes from 0 at the stalk to 1 at the tip, and `across` from -1 at one
// edge of the widest part to 1 at the other.
pub data Spot { along: F64, across: F64 }

// A few points along one side of the blade, from the stalk to the tip.
table sketch(outline: Outline) -> List<(F64, F64)> {
  :heart => [(0.0, 0.0), (-0.15, 0.4), (0.0, 1.0), (0.38, 1.05), (0.76, 0.42), (1.0, 0.0)]
  :spade => [(0.0, 0.0), (0.04, 0.4), (0.06, 1.15), (0.4, 0.82), (0.74, 0.34), (1.0, 0.0)]
  :oval  => [(0.0, 0.0), (0.08, 0.56), (0.32, 1.04), (0.62, 0.96), (0.88, 0.42), (1.0, 0.0)]
  :lance => [(0.0, 0.0), (0.1, 0.52), (0.3, 1.08), (0.56, 0.86), (0.82, 0.32), (1.0, 0.0)]
  :round => [(0.0, 0.0), (0.04, 0.5), (0.3, 1.0), (0.72, 1.02), (1.0, 0.5), (1.0, 0.0)]
}

// Cuts off each corner of a line but keeps its ends, which is Chaikin's way of smoothing it.
fn smoothed(line: [Spot]) -> List<Spot> {
  var smooth: List<Spot> = [line[0]]
  for i in 1..line.size - 1 {
    smooth.push(line[i].moved_toward(line[i - 1]))
    smooth.push(line[i].moved_toward(line[i + 1]))
  }

  smooth.push(line[line.size - 1])
  smooth
}

fn Spot.moved_toward(self, other: Spot) -> Spot {
  Spot { along: 0.75 * @along + 0.25 * other.along, across: 0.75 * @across + 0.25 * other.across }
}

fn trace_edge(outline: Outline) -> List<Spot> {
  var side = smoothed(smoothed(sketch(outline).map(((along, across)) => Spot { along, across })))
  if outline.is_toothed {
    for i in 7..side.size - 1 by 2 { side[i].across *= 0.9 }
  }

  other_side = side[1..side.size - 1].reversed().map(spot => Spot { ..spot, across: -spot.across })
  side + other_side
}

const edges: List<List<Spot>> = Outline.all.map(trace_edge)

// The corners all the way around the blade. Both the rays and the picture go by these.
pub fn Outline.edge(self) -> [Spot] { edges[Int(self)] }
