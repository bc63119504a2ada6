// The moves that reach across several parts of the state.
import widgets/dialog
import ../rules/levels { Level }
import ../rules/progress { Help }
import ./focus
import ./garden
import ./moves
import ./rivals
import ./saved
import ./selection
import ./shown
import ./trial

pub fn open(level: Level) {
  shown.choose(:yours)
  if level == garden.level { return selection.select_again() }
  garden.open(level)
  selection.select(0)
}

pub live can_run = rivals.current is not none

// It's always the player's own plant that's run.
pub fn run_or_skip() {
  if trial.is_running { return trial.finish() }
  if not @can_run { return }
  shown.choose(:yours)
  trial.start()
  if trial.is_running { focus.park() }
}

pub action show_answer() {
  skip if running

  saved.catch_up()

  // Another tab may sow while the question is open.
  (level, seed) = (garden.level, saved.wild_seed)
  if not garden.help_so_far.has_seen_answer {
    is_sure = await dialog.confirm(
      "Look at the answer?",
      detail: "If you set a new best in this plot afterward, it will say that you'd seen it.",
      accept: "Show it",
    )
    if not is_sure { return }
    saved.add_help(level, seed, Help { has_seen_answer: true })
  }

  shown.choose(:best)
}

pub fn copy_spiral() {
  challenge = rivals.current else return
  shown.choose(:yours)
  moves.rearrange(challenge.spiral.poses)
}

pub fn restore_record() {
  record = garden.record else return
  shown.choose(:yours)
  moves.rearrange(record.poses)
}

pub action sow_another() {
  skip if running

  shown.choose(:yours)
  saved.catch_up()

  // Another tab may sow while the question is open.
  seed = saved.wild_seed
  has_help = saved.help(:wild) != Help {}
  if saved.arrangement(:wild) is not none or saved.record(:wild) is not none or has_help {
    and_help = if has_help { " So does the help that you've had." } else { "" }
    is_sure = await dialog.confirm(
      "Dig up this seedling?",
      detail: "Its arrangement, your best day and its stars go with it.{and_help}",
      accept: "Dig it up",
      is_destructive: true,
    )
    if not is_sure { return }
  }

  saved.sow(seed, Random.below(1_000_000_000))
}
