// The color that a leaf earns. It goes by light for the leaf's size, so that a small leaf in the
// open doesn't look starved beside a large one.
import colors { Color }
import ../rules/beam
import ../rules/light { Score }
import ../rules/plot { Plot }
import ../rules/sun { Season, first_hour, last_hour }

pub const untinted = colors.rgb(90, 166, 72)

// These are evenly spaced, from no light to a full day's. They get lighter as well as warmer.
const scale = [
  colors.rgb(42, 44, 84),
  colors.rgb(46, 78, 120),
  colors.rgb(44, 128, 122),
  colors.rgb(140, 190, 70),
  colors.rgb(255, 214, 56),
]

// How many rays a day fall on a square millimeter that lies flat in the open.
fn full_sun(season: Season) -> F64 {
  var rays = 0.0
  for hour in first_hour..=last_hour {
    sunlight = beam.at_hour(season, hour)
    rays += sunlight.frame.toward.z / sunlight.spacing.powi(2)
  }

  rays
}

pub fn of_share(share: F64) -> Color {
  place = share.clamp(0.0, 1.0) * F64(scale.size - 1)
  step = place.floor().to_int_clamped(0, scale.size - 2)
  (from, to, past) = (scale[step].to_oklab(), scale[step + 1].to_oklab(), place - F64(step))
  colors.oklab(blend(from.0, to.0, past), blend(from.1, to.1, past), blend(from.2, to.2, past))
}

fn blend(from: F64, to: F64, share: F64) -> F64 { from + (to - from) * share }

pub fn of_leaves(plot: Plot, score: Score) -> List<Color> {
  density = full_sun(plot.season)
  List.filled_by(
    plot.leaves.size,
    i => of_share(F64(score.by_leaf[i]) / (plot.leaves[i].area() * density)),
  )
}
