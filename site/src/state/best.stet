// The player's best days, as the page shows them.
import ../rules/challenge { Stars }
import ../rules/levels { Level }
import ../rules/progress { Record }
import ./garden
import ./saved
import ./trial

// A day is saved as it starts, but the tab that plays it doesn't give away how it ends.
pub live record: Record? = match trial.current {
  some(playing) if trial.is_running and garden.record?.poses == playing.day.poses =>
    playing.record_before
  else => garden.record
}

pub fn stars_in(level: Level) -> Stars {
  shown = if level == garden.level { @record } else { saved.record(level) }
  shown?.stars else 0
}
