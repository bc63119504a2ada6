// Grows a seedling from a seed. The same seed always gives the same leaves.
import random { Rng }
import ./leaf { Leaf, Pose }
import ./outline { Outline }

// This is high enough that the lowest leaf can droop without touching the ground.
const lowest_joint = 125.0

// How wide a blade is for its length.
table breadth(outline: Outline) -> F64 {
  :heart => 0.95
  :spade => 0.85
  :oval  => 0.72
  :lance => 0.48
  :round => 0.92
}

pub fn grow(leaf_count: Size, seed: Int) -> List<Leaf> {
  var rng = random.new(seed), outlines = List<Outline>(), leaves = List<Leaf>()
  var height = lowest_joint
  for i in 0..leaf_count {
    // The outlines are dealt like cards, so that a small seedling has no two alike.
    if outlines.is_empty() { outlines = rng.sample(Outline.all, Outline.all.size) }
    outline = outlines.remove(0)

    // The leaves toward the top are younger, and tend to be smaller.
    length = between(edit rng, 100.0, 135.0) - 40.0 * F64(i) / F64(leaf_count)
    stalk = between(edit rng, 16.0, 30.0)
    leaves.push(Leaf { outline, height, stalk, length, width: length * breadth(outline) })
    height += between(edit rng, 0.75, 1.25) * min(30.0, 150.0 / F64(leaf_count))
  }

  leaves
}

fn between(edit rng: Rng, low: F64, high: F64) -> F64 { low + (high - low) * rng.float() }

// A seedling comes with its leaves flat, and fanned out over one side, in each other's way.
pub fn huddle(leaf_count: Size) -> List<Pose> {
  List.filled_by(leaf_count, i => Pose { turn: 290 }.moved(turn: i * 55 % 140))
}
