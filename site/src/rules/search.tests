import ./day
import ./levels

test "the search counts light as a real day does" (picks: [Pose; 12]) {
  set_time_limit(120s)
  plot = levels.plot_for(:corner, 1)
  skies = skies_over(plot)
  var cover = Cover {}
  for i, pose in picks { cover.add(rays_reached(skies, plot.leaves[i], pose)) }
  expect cover.total == day.run(plot, picks.map(pose => pose)).score.total
}

test "no single leaf of the best arrangement has a better pose among those tried" {
  set_time_limit(120s)
  plot = levels.plot_for(:sprout, 1)
  best = day.run(plot, best_arrangement(plot))
  leaf = each(0..4)
  for pose in poses_to_try(3 * step) {
    var poses = best.poses
    poses[leaf] = pose
    expect day.run(plot, poses).score.total <= best.score.total
  }
}

test "no spiral that was tried does better than the one that's chosen" {
  set_time_limit(120s)
  plot = levels.plot_for(:sprout, 1)
  chosen = day.run(plot, spiral.from(best_spiral_start(plot), 4))
  for start in poses_to_try(2 * step) {
    expect day.run(plot, spiral.from(start, 4)).score.total <= chosen.score.total
  }
}
