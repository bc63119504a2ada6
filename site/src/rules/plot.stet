// A seedling and its surroundings.
import ./leaf { Leaf, Placed, Pose }
import ./scenery { Fence, Neighbor }
import ./space { Surface }
import ./sun { Season }

// The leaves are listed from the lowest up. Wherever a list of poses goes with a plot, it has one
// for each leaf, in the same order.
pub data Plot {
  leaves: List<Leaf>,
  season: Season = :midsummer,
  fences: List<Fence> = [],
  neighbors: List<Neighbor> = [],
}

pub fn Plot.placed(self, poses: [Pose]) -> List<Placed> {
  require poses.size == @leaves.size
  claim result.size == @leaves.size
  claim every i, leaf in @leaves { identical(result[i], leaf.placed(poses[i])) }

  List.filled_by(@leaves.size, i => @leaves[i].placed(poses[i]))
}

// What stops light, apart from the seedling. Stems and stalks are too thin to count.
pub fn Plot.obstacles(self) -> List<Surface> {
  // That's every board of every fence, and every neighbor's leaves and flower, and nothing else.
  claim identical(
    result,
    @fences.flat_map(fence => fence.boards())
      + @neighbors.flat_map(it => it.leaves().map(placed => placed.blade()) + [it.bloom()]),
  )

  var surfaces = @fences.flat_map(fence => fence.boards())
  for neighbor in @neighbors {
    surfaces += neighbor.leaves().map(placed => placed.blade())
    surfaces.push(neighbor.bloom())
  }

  surfaces
}

// All that stops light, beginning with the seedling's blades.
pub fn Plot.surfaces(self, poses: [Pose]) -> List<Surface> {
  claim poses.size == @leaves.size and result.size >= @leaves.size
  claim every i, leaf in @leaves { identical(result[i], leaf.placed(poses[i]).blade()) }
  claim identical(result[@leaves.size..], @obstacles())

  @placed(poses).map(placed => placed.blade()) + @obstacles()
}
