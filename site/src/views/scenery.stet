// The fences and the neighbors.
import colors
import ../picture/camera { Camera }
import ../rules/plot { Plot }
import ../rules/scenery { Fence, Neighbor, bloom_frame }
import ../rules/space { Vector }
import ./blade { Blade }

type Fixture = fence(Fence) | neighbor(Neighbor)

// This is positive for what's nearer to the eye than the seedling is.
fn Fixture.nearness(self, eye: Camera) -> F64 {
  match self {
    :fence(fence) => (fence.from + fence.to).dot(eye.frame.toward) / 2.0 - 1.0

    // Seen from high up, a neighbor hangs over the seedling wherever it stands.
    :neighbor(_) if eye.frame.toward.z > 0.85 => 1000.0
    :neighbor(neighbor) => neighbor.foot.dot(eye.frame.toward)
  }
}

// Draws either what's in front of the seedling, or what's behind it.
pub view Scenery(plot: Plot, is_in_front: Bool, toward_sun: Vector, eye: Camera, ...g) {
  live fixtures = (
    plot.fences.map(it => Fixture.fence(it)) + plot.neighbors.map(it => Fixture.neighbor(it))
  )
    .filter(fixture => (fixture.nearness(eye) > 0.0) == is_in_front)
    .sorted_by(fixture => fixture.nearness(eye).ordered_bits())

  <g class="scenery" class.in-front={is_in_front} aria-hidden="true" ...>
    for i, fixture in @fixtures key i {
      match fixture {
        :fence(fence) => <Boards fence={fence} toward_sun={toward_sun} eye={eye}/>
        :neighbor(neighbor) => <Sunflower neighbor={neighbor} eye={eye}/>
      }
    }
  </g>
}

view Boards(fence: Fence, toward_sun: Vector, eye: Camera) {
  live boards = fence.boards()
  live normal = @boards[0].normal
  live is_lit = @normal.dot(toward_sun) * @normal.dot(eye.frame.toward) > 0.0

  <g class="fence" class.lit={@is_lit}>
    <path class="edges" d={eye.shapes(@boards.map(board => board.corners))}/>
    <path class="boards" d={eye.shapes(@boards.map(board => board.corners))}/>
  </g>
}

view Sunflower(neighbor: Neighbor, eye: Camera) {
  <g class="neighbor">
    <path
      class="stem"
      d={eye.line([neighbor.foot, neighbor.top()])}
      stroke-width={11.0 * eye.zoom}
    />
    for i, placed in neighbor.leaves() key i {
      <Blade placed={placed} eye={eye} color={colors.rgb(104, 146, 112)}/>
    }
    <path class="petals" d={eye.shape(neighbor.bloom().corners)}/>
    <path
      class="heart"
      class.from-behind={bloom_frame.toward.dot(eye.frame.toward) < 0.0}
      d={eye.shape(heart(neighbor))}
    />
    if bloom_frame.toward.dot(eye.frame.toward) > 0.0 {
      <path class="seeds" d={eye.dots(seeds(neighbor))}/>
    }
  </g>
}

fn heart(neighbor: Neighbor) -> List<Vector> {
  List.filled_by(30, i => neighbor.on_bloom(12.0 * F64(i), 0.52))
}

// The seeds follow the same golden angle as the leaves.
fn seeds(neighbor: Neighbor) -> List<Vector> {
  List.filled_by(70, i => neighbor.on_bloom(137.5 * F64(i), 0.055 * (F64(i) + 0.5).sqrt()))
}
