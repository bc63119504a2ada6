import ./levels { Level }
import ./seedling

test "each plot starts below its spiral, and has a goal that's clearly above it" {
  set_time_limit(120s)
  challenge = Challenge(levels.plot_for(each(Level.all), 1))
  start = day.run(challenge.plot, seedling.huddle(challenge.plot.leaves.size))
  rival = challenge.spiral.score.total
  expect challenge.stars_for(start.score.total) == 0
  expect rival * 103 / 100 < challenge.goal < challenge.best.score.total
}

test "a wild patch's goal is above its spiral too" {
  set_time_limit(120s)
  challenge = Challenge(levels.plot_for(:wild, each(2..8)))
  expect challenge.spiral.score.total < challenge.goal
}

test "a tie with the spiral earns no star, and a tie with the goal or the best does" {
  challenge = Challenge(levels.plot_for(:sprout, 1))
  (rival, goal, best) = (challenge.spiral.score.total, challenge.goal, challenge.best.score.total)
  totals = [0, rival, rival + 1, goal - 1, goal, best - 1, best, best + 1]
  expect totals.map(total => Int(challenge.stars_for(total))) == [0, 0, 1, 1, 2, 2, 3, 3]
}
