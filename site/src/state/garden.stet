// The plot that's being played, and what's saved for it.
import ../rules/leaf { Pose }
import ../rules/levels { Level }
import ../rules/plot { Plot }
import ../rules/seedling
import ./saved

pub var level = saved.last_level
pub var opened: List<Level> = [saved.last_level]

pub live plot = levels.plot_for(@level, saved.wild_seed)

// The poses that the last finished move left, whichever tab made it.
pub live settled = poses_in(@level, @plot)

pub live record = saved.record(@level)
pub live help_so_far = saved.help(@level)

// How a plot stood at some moment. Another tab can move its leaves or dig it up at any time, so a
// drag or a search for a hint only counts while the plot matches its snapshot.
pub data Snapshot { plot: Plot, poses: List<Pose> }

pub live snapshot = Snapshot { plot: @plot, poses: @settled }

pub fn poses_in(place: Level, grown: Plot) -> List<Pose> {
  saved.arrangement(place) else seedling.huddle(grown.leaves.size)
}

pub fn open(chosen: Level) {
  @level = chosen
  if not @opened.has(chosen) { @opened.push(chosen) }
  saved.visit(chosen)
}
