// The plots that there are to play.
import random
import ./plot { Plot }
import ./scenery { Fence, Neighbor }
import ./seedling { grow }
import ./space { Heading, Vector }
import ./sun { Season }

pub table Level | title: Str       | story: Str {
  sprout        | "First Leaves"   | "Four leaves are huddled on one side of the stem. Give each its own piece of sky."
  open_bed      | "Open Bed"       | "Eight leaves can't all have room. Tilt them as well, and mind who's on top."
  fence         | "Morning Fence"  | "A fence to the east hides the early sun. The afternoon is all yours."
  neighbor      | "Tall Neighbor"  | "An older sunflower stands to the south, and its shadow sweeps by at midday."
  alley         | "The Alley"      | "There's a fence on either side, and only a strip of sky between them."
  autumn        | "Low Sun"        | "It's September. The sun stays low in the south, and barely clears the fence."
  corner        | "Crowded Corner" | "Twelve leaves, two fences and two neighbors. Find the gaps."
  wild          | "Wild Patch"     | "Whatever came up. Sow another as often as you like."
}

// Only the wild patch depends on the seed.
pub table plot_for(level: Level, seed: Int) -> Plot {
  :sprout   | _ => Plot { leaves: grow(4, 9) }
  :open_bed | _ => Plot { leaves: grow(8, 0) }
  :fence    | _ => Plot { leaves: grow(7, 5), fences: [fence_to(east, 380.0)] }
  :neighbor | _ => Plot { leaves: grow(8, 21), season: :late_summer, neighbors: [neighbor_to(165.0, 520.0)] }
  :alley    | _ => Plot { leaves: grow(9, 8), fences: [fence_to(east, 390.0), fence_to(west, 340.0)] }
  :autumn   | _ => Plot { leaves: grow(10, 34), season: :autumn, fences: [fence_to(south, 320.0)] }
  :corner   | _ => crowded_corner()
  :wild     | _ => wild_patch(seed)
}

const east = 90.0
const south = 180.0
const west = 270.0

// Fences stand just out of the longest leaf's reach, and neighbors lean over it.
const fence_distance = 205.0
const neighbor_distance = 255.0
const fence_length = 415.0

fn fence_to(bearing: F64, height: F64) -> Fence {
  frame = Heading { bearing }.frame()
  (middle, half) = (frame.toward * fence_distance, frame.right * (fence_length / 2.0))
  Fence { from: middle - half, to: middle + half, height }
}

fn neighbor_to(bearing: F64, height: F64) -> Neighbor {
  // Its lowest leaf points away, so that only higher ones hang over the seedling.
  outward = Heading { bearing }.frame().toward
  Neighbor { foot: outward * neighbor_distance, height, turn: bearing.to_int_clamped(0, 359) }
}

fn crowded_corner() -> Plot {
  Plot {
    leaves: grow(12, 55),
    season: :late_summer,
    fences: [fence_to(east, 300.0), fence_to(south, 240.0)],
    neighbors: [neighbor_to(175.0, 540.0), neighbor_to(243.0, 500.0)],
  }
}

fn wild_patch(seed: Int) -> Plot {
  var rng = random.new(seed)
  fence_count = rng.below(3)
  sides = rng.sample([east, west], fence_count)
  Plot {
    leaves: grow(6 + rng.below(6), seed),
    season: Season.all[rng.below(Season.all.size)],
    fences: sides.map(side => fence_to(side, 240.0 + F64(rng.below(100)))),
    neighbors: [neighbor_to(south + F64(rng.below(40) - 20), 500.0 + F64(rng.below(50)))],
  }
}

pub fn Level.next(self) -> Level? { Level.all.get(Int(self) + 1) }
