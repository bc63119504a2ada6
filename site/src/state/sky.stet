// The time of day that the picture shows. The player chooses it, except while a day is running.
import ../rules/beam
import ../rules/day
import ../rules/sun { Hour, first_hour, last_hour }
import ./garden
import ./shown
import ./trial

var chosen: Hour = 10

pub live hour: Hour = if trial.is_running { trial.last_counted } else { @chosen }

pub live heading = garden.plot.season.sun_at(trial.time else F64(@chosen))
pub live exposure = day.expose(garden.plot, shown.poses, @hour)

// For each leaf, the places where this hour's rays land on it.
pub live landings = {
  rays = beam.at_hour(garden.plot.season, @hour)
  List.filled_by(shown.poses.size, leaf => @exposure.caught_by(leaf).map(it => rays.point_at(it)))
}

pub fn set_hour(wanted: Int) { @chosen = wanted.clamp(first_hour, last_hour) }
