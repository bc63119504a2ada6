// The time of day that the picture shows. The player chooses it, except while a day is running.
import ../rules/beam
import ../rules/day
import ../rules/sun { Hour, first_hour, last_hour }
import ./garden
import ./trial

var chosen: Hour = 10

live time = trial.time else F64(@chosen)

// The latest hour whose rays have been sampled.
pub live hour: Hour = @time.floor().to_int_clamped(first_hour, last_hour)

pub live heading = garden.plot.season.sun_at(@time)
pub live exposure = day.expose(garden.plot, garden.poses, @hour)

// For each leaf, the places where this hour's rays land on it.
pub live landings = {
  rays = beam.at_hour(garden.plot.season, @hour)
  List.filled_by(garden.poses.size, leaf => @exposure.caught_by(leaf).map(it => rays.point_at(it)))
}

pub fn set_hour(wanted: Int) { @chosen = wanted.clamp(first_hour, last_hour) }
