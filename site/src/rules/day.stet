// Runs the sun across a plot, and keeps the books.
import ./beam { Crossing }
import ./leaf { Pose }
import ./light { Hit, Score }
import ./plot { Plot }
import ./sun { Hour, first_hour, hour_count, last_hour }

// One hour's sunlight on a plant.
pub type Exposure {
  pub readonly crossings: List<List<Crossing>>,
  pub readonly hits: List<Hit?>,
  pub readonly score: Score,
}
  claim light.are_first_hits(@hits, @crossings)
  claim light.is_score_of(@score, @hits)

// Where the rays of this plot's sun, at this hour, cross each thing that stands in it.
spec fn crossings_in(plot: Plot, poses: [Pose], hour: Hour) -> [List<Crossing>] {
  plot.surfaces(poses).map(surface => beam.at_hour(plot.season, hour).crossings(surface))
}

// Whether each leaf scores the rays that end on it, in this plot and at this hour.
spec fn is_score_in(score: Score, plot: Plot, poses: [Pose], hour: Hour) -> Bool {
  score.by_leaf.size == plot.leaves.size and every leaf, points in score.by_leaf {
    points == light.rays_caught(crossings_in(plot, poses, hour), leaf)
  }
}

pub fn expose(plot: Plot, poses: [Pose], hour: Hour) -> Exposure {
  claim result.crossings == crossings_in(plot, poses, hour)
  claim is_score_in(result.score, plot, poses, hour)

  rays = beam.at_hour(plot.season, hour)
  crossings = plot.surfaces(poses).map(surface => rays.crossings(surface))
  hits = light.first_hits(crossings)
  prove every leaf in 0..plot.leaves.size {
    light.rays_caught(crossings, leaf)
      == hits.count(end => end is some(hit) and hit.surface == leaf)
  } by {
    light.hits_follow_the_rule(hits, crossings, leaf)
  }

  Exposure { score: Score.of(hits, plot.leaves.size), crossings, hits }
}

// Where the rays that a leaf caught met it.
pub fn Exposure.caught_by(self, leaf: Size) -> List<Crossing> {
  @crossings[leaf].filter(crossing => @hits[crossing.ray]?.surface == leaf)
}

// The rays that were headed for a leaf and never reached it. `to_leaves` has those that each of the
// other leaves took, and `to_scenery` those that ended on a fence or a neighbor.
pub data Loss { to_leaves: List<Int>, to_scenery: Int = 0 }

fn Exposure.add_losses(self, edit losses: [Loss]) {
  for leaf in 0..losses.size {
    for crossing in @crossings[leaf] {
      hit = @hits[crossing.ray] else panic("a ray went through a leaf")
      if hit.surface >= losses.size {
        losses[leaf].to_scenery += 1
      } else if hit.surface != leaf {
        losses[leaf].to_leaves[hit.surface] += 1
      }
    }
  }
}

// An arrangement of leaves, and how it did from morning to evening.
pub type Day {
  pub readonly poses: List<Pose>,
  pub readonly hours: List<Score>,
  pub readonly score: Score,
  pub readonly losses: List<Loss>,
}
  // The day's scores are those of its hours, for the plant and for each leaf.
  claim @hours.size == hour_count
  claim @score.total == @hours.sum(hour => hour.total)
  claim every hour in @hours { hour.by_leaf.size == @score.by_leaf.size }
  claim every leaf, points in @score.by_leaf { points == @hours.sum(hour => hour.by_leaf[leaf]) }

// Whether each hour of a day has the score that this plot's sun gives to its arrangement.
pub spec fn is_day_in(day: Day, plot: Plot) -> Bool {
  every hour in first_hour..=last_hour {
    is_score_in(day.hours[hour - first_hour], plot, day.poses, hour)
  }
}

pub fn run(plot: Plot, take poses: List<Pose>) -> Day {
  claim result.poses == poses and is_day_in(result, plot)

  count = plot.leaves.size
  var hours = List<Score>(), score = Score.zero(count)
  var losses = List.filled(count, Loss { to_leaves: List.filled(count, 0) })
  for hour in first_hour..=last_hour {
    exposure = expose(plot, poses, hour)
    exposure.add_losses(edit losses)
    score = score.plus(exposure.score)
    hours.push(exposure.score)
  }

  Day { poses, hours, score, losses }
}

// The light that has been caught by the end of an hour.
pub fn Day.score_by(self, hour: Hour) -> Score {
  spec passed = @hours[..hour - first_hour + 1]
  claim result.by_leaf.size == @score.by_leaf.size and result.total == passed.sum(it => it.total)
  claim every leaf, points in result.by_leaf { points == passed.sum(it => it.by_leaf[leaf]) }

  // The player is never shown light that the day won't give, and by evening is shown all of it.
  claim result.total <= @score.total
  claim if hour == last_hour { result == @score }

  var score = Score.zero(@score.by_leaf.size)
  for earlier in @hours[..hour - first_hour + 1] { score = score.plus(earlier) }
  score
}
