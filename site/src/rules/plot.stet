// A seedling and its surroundings.
import ./leaf { Leaf, Placed, Pose }
import ./scenery { Fence, Neighbor }
import ./space { Surface }
import ./sun { Season }

// The leaves are listed from the lowest up. Wherever a list of poses goes with a plot, it has one
// for each leaf, in the same order.
pub data Plot {
  leaves: List<Leaf>,
  season: Season = :midsummer,
  fences: List<Fence> = [],
  neighbors: List<Neighbor> = [],
}

pub fn Plot.placed(self, poses: [Pose]) -> List<Placed> {
  require poses.size == @leaves.size

  List.filled_by(@leaves.size, i => @leaves[i].placed(poses[i]))
}

// What stops light, apart from the seedling. Stems and stalks are too thin to count.
pub fn Plot.obstacles(self) -> List<Surface> {
  var surfaces = @fences.flat_map(fence => fence.boards())
  for neighbor in @neighbors {
    surfaces += neighbor.leaves().map(placed => placed.blade())
    surfaces.push(neighbor.bloom())
  }

  surfaces
}

// All that stops light, beginning with the seedling's blades.
pub fn Plot.surfaces(self, poses: [Pose]) -> List<Surface> {
  @placed(poses).map(placed => placed.blade()) + @obstacles()
}
