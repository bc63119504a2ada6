import ./day
import ./levels

test "the search counts light as a real day does" (picks: [Pose; 12]) {
  set_time_limit(120s)
  plot = levels.plot_for(:corner, 1)
  skies = skies_over(plot)
  var cover = Cover {}
  for i, pose in picks { cover.add(rays_reached(skies, plot.leaves[i], pose)) }
  expect cover.total == day.run(plot, picks.map(pose => pose)).score.total
}

test "no single leaf of the best arrangement has a better pose among those tried" {
  set_time_limit(120s)
  plot = levels.plot_for(:sprout, 1)
  best = day.run(plot, best_arrangement(plot))
  leaf = each(0..4)
  for pose in poses_to_try(3 * step) {
    var poses = best.poses
    poses[leaf] = pose
    expect day.run(plot, poses).score.total <= best.score.total
  }
}

test "no spiral that was tried does better than the one that's chosen" {
  set_time_limit(120s)
  plot = levels.plot_for(:sprout, 1)
  chosen = day.run(plot, spiral.from(best_spiral_start(plot), 4))
  for start in poses_to_try(2 * step) {
    expect day.run(plot, spiral.from(start, 4)).score.total <= chosen.score.total
  }
}

// Twins that have one pose are in just the same place, so a trade with either does as well.
test "of trades that tie, the one with the lowest first leaf wins, and then the lowest second" {
  plot = levels.plot_for(:sprout, 1)
  (large, small) = (plot.leaves[0], plot.leaves[3])
  (flat, steep) = (Pose { turn: 0 }, Pose { turn: 180, tilt: 45 })
  skies = skies_over(plot)
  expect best_trade(skies, [large, small, small], [steep, flat, flat], Set()) == :trade(0, 1)
  expect best_trade(skies, [small, small, large], [flat, flat, steep], Set()) == :trade(0, 2)
}
