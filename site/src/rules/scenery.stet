// What else stands in a plot, and takes light before the seedling can.
import ./leaf { Leaf, Placed, Pose }
import ./space { Heading, Surface, Vector }

const board_width = 40.0
const board_gap = 6.0

// A row of pointed boards, between two places on the ground. A little light gets between them.
pub data Fence { from: Vector, to: Vector, height: F64 }

pub fn Fence.boards(self) -> List<Surface> {
  length = (@to - @from).length()
  (along, up) = ((@to - @from) / length, Vector { z: 1.0 })
  count = (length / (board_width + board_gap)).to_int_clamped(0, 100)
  List.filled_by(count, i => {
    left = @from + along * (F64(i) * (board_width + board_gap))
    right = left + along * board_width
    shoulder = up * (@height - board_width / 2.0)
    peak = (left + right) / 2.0 + up * @height
    Surface {
      corners: [left, right, right + shoulder, peak, left + shoulder],
      normal: along.cross(up),
    }
  })
}

const neighbor_leaf_count = 7
const petal_count = 16
const bloom_radius = 78.0

// An older sunflower. `turn` is where its lowest leaf points.
pub data Neighbor { foot: Vector, height: F64, turn: leaf.Turn }

// They go up the top half of its stem in a spiral, and get smaller.
pub fn Neighbor.leaves(self) -> List<Placed> {
  List.filled_by(neighbor_leaf_count, i => {
    (height, length) = (@height * (0.5 + 0.055 * F64(i)), 135.0 - 6.0 * F64(i))
    pose = Pose { turn: @turn, tilt: -20 }.moved(turn: 137 * i, tilt: 3 * i)
    Leaf { outline: :heart, height, stalk: 30.0, length, width: 0.85 * length }.placed(
      pose,
      foot: @foot,
    )
  })
}

pub fn Neighbor.top(self) -> Vector { @foot + Vector { z: @height } }

// A flower that has opened stops following the sun, and faces the summer sunrise.
pub const bloom_frame = Heading { bearing: 40.0, rise: 35.0 }.frame()

// A place on the flower's face, where a share of 1 is as far out as the petals' tips.
pub fn Neighbor.on_bloom(self, degrees: F64, share: F64) -> Vector {
  angle = degrees.to_radians()
  outward = bloom_frame.right * angle.cos() + bloom_frame.up * angle.sin()
  @top() + outward * (share * bloom_radius)
}

pub fn Neighbor.bloom(self) -> Surface {
  petal = [0.55, 0.85, 1.0, 0.85]
  count = petal_count * petal.size
  corners =
    List.filled_by(count, i => @on_bloom(360.0 * F64(i) / F64(count), petal[i % petal.size]))
  Surface { corners, normal: bloom_frame.toward }
}
