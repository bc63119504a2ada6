// The plant that the page shows, and the light that it's known to have caught.
import ../picture/tint
import ../rules/day { Loss }
import ../rules/sun
import ./garden
import ./sky
import ./trial

pub live day = trial.current?.day

// The figures stay up after a leaf has moved, but they no longer describe the picture.
pub live is_outdated = @day is some(known) and known.poses != garden.poses

// While a day plays, this is the light so far.
pub live score = @day.map(known => known.score_by(@last_counted))
pub live last_counted: sun.Hour = if trial.is_running { sky.hour } else { sun.last_hour }

// Losses are only known for a whole day.
pub live losses: List<Loss> = if trial.is_running { [] } else { @day?.losses else [] }

pub live tints = @score.map(caught => tint.of_leaves(garden.plot, caught))
pub live is_tinted = @day is not none and not @is_outdated

pub live can_edit = not trial.is_running
