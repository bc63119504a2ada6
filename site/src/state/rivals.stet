// The spiral, the best arrangement and the goal for the plot that's open. The search takes a
// moment, so it runs on another core.
import worker
import ../rules/challenge { Challenge }
import ./garden

var found: Challenge? = none

// This is none until the search is over, so one plot's goal is never shown in another.
pub live current = if @found?.plot == garden.plot { @found } else { none }

task search {
  restart on garden.plot

  plot = garden.plot
  from_worker = await worker.run(() => Challenge(plot))
  @found = from_worker else Challenge(plot)
}
