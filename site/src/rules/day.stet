// Runs the sun across a plot, and keeps the books.
import ./beam { Crossing }
import ./leaf { Pose }
import ./light { Hit, Score }
import ./plot { Plot }
import ./sun { Hour, first_hour, hour_count, last_hour }

// One hour's sunlight on a plant.
pub type Exposure {
  pub readonly crossings: List<List<Crossing>>,
  pub readonly hits: List<Hit?>,
  pub readonly score: Score,
}
  claim light.are_first_hits(@hits, @crossings)
  claim light.is_score_of(@score, @hits)
  claim every met in @crossings { beam.are_in_order(met) }

// Where the rays of this plot's sun, at this hour, cross each thing that stands in it.
spec fn crossings_in(plot: Plot, poses: [Pose], hour: Hour) -> [List<Crossing>] {
  plot.surfaces(poses).map(surface => beam.at_hour(plot.season, hour).crossings(surface))
}

// Whether each leaf scores the rays that end on it, in this plot and at this hour.
spec fn is_score_in(score: Score, plot: Plot, poses: [Pose], hour: Hour) -> Bool {
  score.by_leaf.size == plot.leaves.size and every leaf, points in score.by_leaf {
    points == light.rays_caught(crossings_in(plot, poses, hour), leaf)
  }
}

pub fn expose(plot: Plot, poses: [Pose], hour: Hour) -> Exposure {
  claim result.crossings == crossings_in(plot, poses, hour)
  claim is_score_in(result.score, plot, poses, hour)

  rays = beam.at_hour(plot.season, hour)
  crossings = plot.surfaces(poses).map(surface => rays.crossings(surface))
  hits = light.first_hits(crossings)
  prove every leaf in 0..plot.leaves.size {
    light.rays_caught(crossings, leaf)
      == hits.count(end => end is some(hit) and hit.surface == leaf)
  } by {
    light.hits_follow_the_rule(hits, crossings, leaf)
  }

  Exposure { score: Score.of(hits, plot.leaves.size), crossings, hits }
}

// Where the rays that a leaf caught met it.
pub fn Exposure.caught_by(self, leaf: Size) -> List<Crossing> {
  claim if leaf < @score.by_leaf.size { result.size == @score.by_leaf[leaf] } by {
    light.hits_follow_the_rule(@hits, @crossings, leaf)
    light.caught_among_crossings(@crossings, leaf)
  }

  @crossings[leaf].filter(crossing => @hits[crossing.ray]?.surface == leaf)
}

// The rays that were headed for a leaf and never reached it. `to_leaves` has those that each of the
// other leaves took, and `to_scenery` those that ended on a fence or a neighbor.
pub data Loss { to_leaves: List<Int>, to_scenery: Int = 0 }

spec fn Loss.total(self) -> Int { @to_leaves.sum() + @to_scenery }

// How many of the rays that are headed for a leaf end on another.
spec fn rays_stolen(crossings: [List<Crossing>], leaf: Int, thief: Int) -> Int {
  if thief == leaf { return 0 }
  crossings[leaf].count(crossing => light.ends_on(crossings, crossing.ray, thief))
}

// Each ray that's headed for the leaf is either caught by it, or added to its loss.
fn Exposure.add_loss(self, leaf: Size, edit loss: Loss) {
  proved require leaf < @score.by_leaf.size and loss.to_leaves.size == @score.by_leaf.size
  claim loss.to_leaves.size == @score.by_leaf.size
  claim @score.by_leaf[leaf] + loss.total() - (old loss).total() == @crossings[leaf].size
  claim every thief, rays in loss.to_leaves {
    rays == (old loss).to_leaves[thief] + rays_stolen(@crossings, leaf, thief)
  }

  for at, crossing in @crossings[leaf] {
    invariant loss.total() - (old loss).total() == at - @ends_among(leaf, at, leaf)

    hit = @hits[crossing.ray] else panic("a ray went through a leaf")
    prove every surface: Int {
      light.ends_on(@crossings, crossing.ray, surface) == (hit.surface == surface)
    } by {
      light.hits_follow_the_rule(@hits, @crossings, surface)
    }

    if hit.surface >= loss.to_leaves.size {
      loss.to_scenery += 1
    } else if hit.surface != leaf {
      loss.to_leaves[hit.surface] += 1
    }
  }

  proof light.hits_follow_the_rule(@hits, @crossings, leaf)
  proof light.caught_among_crossings(@crossings, leaf)
}

// How many of the first few rays that are headed for a leaf end on a surface.
spec fn Exposure.ends_among(self, leaf: Int, few: Int, surface: Int) -> Int {
  @crossings[leaf][..few].count(crossing => light.ends_on(@crossings, crossing.ray, surface))
}

// An arrangement of leaves, and how it did from morning to evening.
pub type Day {
  pub readonly poses: List<Pose>,
  pub readonly hours: List<Score>,
  pub readonly score: Score,
  pub readonly losses: List<Loss>,
}
  // The day's scores are those of its hours, for the plant and for each leaf.
  claim @hours.size == hour_count
  claim @score.total == @hours.sum(hour => hour.total)
  claim every hour in @hours { hour.by_leaf.size == @score.by_leaf.size }
  claim every leaf, points in @score.by_leaf { points == @hours.sum(hour => hour.by_leaf[leaf]) }

// Whether each hour of a day has the score that this plot's sun gives to its arrangement.
pub spec fn is_day_in(day: Day, plot: Plot) -> Bool {
  every hour in first_hour..=last_hour {
    is_score_in(day.hours[hour - first_hour], plot, day.poses, hour)
  }
}

// Whether a leaf's books balance for the hours before `end`. The rays that it caught, that were
// stolen and that were blocked are all that were headed for it, and each thief is charged its own.
spec fn is_balanced(
  plot: Plot,
  poses: [Pose],
  end: Int,
  leaf: Int,
  caught: Int,
  loss: Loss,
) -> Bool {
  hours = range_list(first_hour, end)
  caught + loss.total() == hours.sum(hour => crossings_in(plot, poses, hour)[leaf].size)
    and loss.to_leaves.size == plot.leaves.size
    and every thief, rays in loss.to_leaves {
      rays == hours.sum(hour => rays_stolen(crossings_in(plot, poses, hour), leaf, thief))
    }
}

spec fn are_losses_in(day: Day, plot: Plot) -> Bool {
  day.losses.size == plot.leaves.size and every leaf, loss in day.losses {
    is_balanced(plot, day.poses, last_hour + 1, leaf, day.score.by_leaf[leaf], loss)
  }
}

pub fn run(plot: Plot, take poses: List<Pose>) -> Day {
  claim result.poses == poses and is_day_in(result, plot) and are_losses_in(result, plot)

  count = plot.leaves.size
  var hours = List<Score>(), score = Score.zero(count)
  var losses = List.filled(count, Loss { to_leaves: List.filled(count, 0) })
  for hour in first_hour..last_hour + 1 {
    invariant losses.size == count and score.by_leaf.size == count
    invariant every leaf, loss in losses {
      is_balanced(plot, poses, hour, leaf, score.by_leaf[leaf], loss)
    }

    exposure = expose(plot, poses, hour)
    spec before = score
    score = score.plus(exposure.score)
    for leaf in 0..count {
      invariant losses.size == count
      invariant every done in 0..leaf {
        is_balanced(plot, poses, hour + 1, done, score.by_leaf[done], losses[done])
      }

      invariant every left in leaf..count {
        is_balanced(plot, poses, hour, left, before.by_leaf[left], losses[left])
      }

      exposure.add_loss(leaf, edit losses[leaf])
    }

    hours.push(exposure.score)
  }

  Day { poses, hours, score, losses }
}

// The light that has been caught by the end of an hour.
pub fn Day.score_by(self, hour: Hour) -> Score {
  spec passed = @hours[..hour - first_hour + 1]
  claim result.by_leaf.size == @score.by_leaf.size and result.total == passed.sum(it => it.total)
  claim every leaf, points in result.by_leaf { points == passed.sum(it => it.by_leaf[leaf]) }

  // The player is never shown light that the day won't give, and by evening is shown all of it.
  claim result.total <= @score.total
  claim if hour == last_hour { result == @score }

  var score = Score.zero(@score.by_leaf.size)
  for earlier in @hours[..hour - first_hour + 1] { score = score.plus(earlier) }
  score
}
