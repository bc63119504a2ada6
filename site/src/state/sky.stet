// The time of day that the picture shows.
import ../rules/beam
import ../rules/day
import ../rules/sun { Hour }
import ./garden

pub var hour: Hour = 10

pub live heading = garden.plot.season.sun_at(F64(@hour))
pub live exposure = day.expose(garden.plot, garden.poses, @hour)

// For each leaf, the places where this hour's rays land on it.
pub live landings = {
  rays = beam.at_hour(garden.plot.season, @hour)
  List.filled_by(garden.poses.size, leaf => @exposure.caught_by(leaf).map(it => rays.point_at(it)))
}

pub fn set_hour(chosen: Int) { @hour = chosen.clamp(sun.first_hour, sun.last_hour) }
