// The moves that reach across several parts of the state.
import ../rules/levels { Level }
import ./garden
import ./rivals
import ./shown
import ./trial

pub fn open(level: Level) {
  shown.choose(:yours)
  garden.open(level)
}

pub live can_run = rivals.current is not none

// It's always the player's own plant that's run.
pub fn run_or_skip() {
  if trial.is_running { return trial.finish() }
  if not @can_run { return }
  shown.choose(:yours)
  trial.start()
}

pub fn copy_spiral() {
  challenge = rivals.current else return
  shown.choose(:yours)
  garden.rearrange(challenge.spiral.poses)
}
