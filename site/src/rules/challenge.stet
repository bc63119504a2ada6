// What a player is up against in a plot.
import ./day { Day, is_day_in }
import ./plot { Plot }
import ./search
import ./spiral

pub type Challenge {
  pub readonly plot: Plot,
  pub readonly spiral: Day,
  pub readonly best: Day,
  pub readonly goal: Int,
}
  // Both rivals are real arrangements, and were scored in this plot, under its sun.
  claim is_day_in(@spiral, @plot) and spiral.is_regular(@spiral.poses)
  claim is_day_in(@best, @plot)

  // The goal is two thirds of the way from the spiral to the best, rounded up.
  claim 0 <= 3 * @goal - (@spiral.score.total + 2 * @best.score.total) < 3

  // Nobody is asked for more than a known arrangement gets, or for less than the spiral does.
  claim @spiral.score.total <= @goal <= @best.score.total

pub fn Challenge.new(take plot: Plot) -> Challenge {
  claim identical(result.plot, plot)

  regular = day.run(plot, spiral.from(search.best_spiral_start(plot), plot.leaves.size))
  found = day.run(plot, search.best_arrangement(plot))
  best = if found.score.total > regular.score.total { found } else { regular }
  goal = (regular.score.total + 2 * best.score.total).ceil_div(3)
  Challenge { plot, spiral: regular, best, goal }
}

pub type Stars = Int where 0 <= it <= 3

// One star is for beating the spiral, two for reaching the goal and three for matching the best.
pub fn Challenge.stars_for(self, total: Int) -> Stars {
  claim (result == 3) == (total >= @best.score.total)
  claim (result >= 2) == (total >= @goal)
  claim (result >= 1) == (total > @spiral.score.total or total >= @goal)

  if total >= @best.score.total { return 3 }
  if total >= @goal { return 2 }
  if total > @spiral.score.total { 1 } else { 0 }
}
