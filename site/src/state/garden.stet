// The plot that's being played, and how its leaves are arranged.
import ../rules/levels { Level }
import ../rules/seedling

pub var level = Level.sprout

pub live plot = levels.plot_for(@level, 1)
pub live poses = seedling.huddle(@plot.leaves.size)

pub fn open(chosen: Level) { @level = chosen }
