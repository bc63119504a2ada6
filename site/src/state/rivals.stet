// The spiral, the best arrangement and the goal for the plots that have been opened. The search
// takes a moment, so it runs on another core.
import worker
import ../rules/challenge { Challenge }
import ../rules/levels { Level }
import ./garden
import ./saved

pub var found = Map<Level, Challenge>()

// This is none until the search is over, so one seedling's goal is never shown for another.
pub fn of(level: Level) -> Challenge? {
  known = try @found.get(level)
  if known.plot == levels.plot_for(level, saved.wild_seed) { known } else { none }
}

pub live current = of(garden.level)

// The open plot comes first. One that was left too soon still needs a goal, for its record's stars.
live wanted = ([garden.level] + garden.opened.filter(level => saved.record(level) is not none))
  .first_where(level => of(level) is none)
  .map(level => (level, levels.plot_for(level, saved.wild_seed)))

task search {
  restart on @wanted

  (level, plot) = @wanted else return
  from_worker = await worker.run(() => Challenge(plot))
  @found[level] = from_worker else Challenge(plot)
}
