// The leaf that the sliders and the keys move.
import ./draft
import ./garden

var chosen = 0

// Past the top leaf comes the bottom one again.
pub live leaf = @chosen.floor_mod(garden.plot.leaves.size)
pub live pose = draft.poses[@leaf]

// This goes up whenever a leaf is selected, even if it's the same one again.
pub var count = 0

pub fn select(wanted: Int) {
  draft.settle()
  @chosen = wanted
  @count += 1
}

pub fn select_again() { select(@chosen) }
