// The player's best days, as the page shows them. A saved total may be false, as after a hand edit,
// so only a record's poses and help are believed.
import ../rules/challenge { Stars }
import ../rules/day { Day }
import ../rules/levels { Level }
import ../rules/progress { Help }
import ./garden
import ./rivals
import ./saved
import ./trial

// A day is saved as it starts, but the tab that plays it doesn't give away how it ends.
live record = match trial.current {
  some(playing) if trial.is_running and garden.record?.poses == playing.day.poses =>
    playing.best_before
  else => garden.record
}

live poses = @record?.poses

pub live current: Day? = @poses.map(poses => day.run(garden.plot, poses))

// The help that had been taken when the best day started.
pub live help_at_start = @record?.help else Help {}

// A best day's stars aren't known until the goal is.
pub live stars: Stars? = match @current {
  some(best) => rivals.current?.stars_for(best.score.total)
  none => 0
}

pub fn stars_in(level: Level) -> Stars? {
  if level == garden.level { @stars } else { saved.record(level)?.stars else 0 }
}

live records = Level.all.map(level => saved.record(level))

task mend_records {
  restart on @records, rivals.found

  for level in Level.all {
    if rivals.of(level) is some(challenge) { saved.score_again(level, challenge) }
  }
}
