// The plant that the page shows, and the light that it's known to have caught.
import ../picture/tint
import ../rules/day { Day, Loss }
import ../rules/pins { Pins }
import ./draft
import ./garden
import ./pinning
import ./rivals
import ./trial

pub table Plant | label: Str {
  yours         | "Yours"
  spiral        | "Spiral"
  best          | "Page's best"
}

var chosen = Plant.yours

live rival: Day? = match @chosen {
  :yours => none
  :spiral => rivals.current?.spiral
  :best => if garden.help_so_far.has_seen_answer { rivals.current?.best } else { none }
}

// Another tab can dig up the seedling whose answer is showing. The next one's has to be asked for.
task leave_answer {
  run while @chosen == :best and not garden.help_so_far.has_seen_answer

  @chosen = :yours
}

pub live plant = if @rival is none { Plant.yours } else { @chosen }
pub live poses = @rival?.poses else draft.poses
pub live pinned: Pins = if @rival is none { pinning.pinned } else { Set() }
pub live day = if @rival is none { trial.current?.day } else { @rival }
pub live score = if @rival is none { trial.score } else { @rival?.score }
pub live is_outdated = @rival is none and trial.is_outdated

// Losses are only known for a whole day.
pub live losses: List<Loss> = if trial.is_running { [] } else { @day?.losses else [] }

pub live tints = @score.map(caught => tint.of_leaves(garden.plot, caught))
pub live is_tinted = @day is not none and not @is_outdated

pub live has_reached_goal = @is_tinted
  and @score is some(caught)
  and rivals.current is some(challenge)
  and caught.total >= challenge.goal

pub live can_edit = @plant == :yours and not trial.is_running

pub fn choose(wanted: Plant) {
  draft.settle()
  trial.finish()
  @chosen = wanted
}
