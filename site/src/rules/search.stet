// Looks for good arrangements. It only proposes them, and they're scored like anyone else's.
//
// A plant's score is the number of rays that any of its leaves can reach, whichever one gets there
// first. So the search lists the rays that each leaf reaches in each pose, and then tries to cover
// as many different rays as it can.
import random
import ./beam { Beam, ray_count }
import ./leaf { Leaf, Pose, max_tilt }
import ./light { Hit }
import ./pins { Pins }
import ./plot { Plot }
import ./spiral
import ./sun { first_hour, hour_count }

// The search goes in coarser steps than a player can, so it can be beaten.
const step = 15
const attempts = 12

// One hour's rays, and where they end if the seedling isn't there.
data Sky { beam: Beam, obstacles: List<Hit?> }

fn skies_over(plot: Plot) -> List<Sky> {
  obstacles = plot.obstacles()
  List.filled_by(hour_count, i => {
    rays = beam.at_hour(plot.season, first_hour + i)
    Sky {
      beam: rays,
      obstacles: light.first_hits(obstacles.map(surface => rays.crossings(surface))),
    }
  })
}

// The rays that a leaf would catch if it were the only one, numbered through the whole day.
fn rays_reached(skies: [Sky], leaf: Leaf, pose: Pose) -> List<u32> {
  blade = leaf.placed(pose).blade()
  var rays = List<u32>()
  for hour, sky in skies {
    for crossing in sky.beam.crossings(blade) {
      if sky.obstacles[crossing.ray] is some(hit) and hit.distance < crossing.distance { continue }
      rays.push(u32(hour * ray_count + crossing.ray))
    }
  }

  rays
}

// How many leaves reach each of the day's rays, and how many rays are reached at all.
type Cover { leaves_on: List<u8> = List.filled(hour_count * ray_count, u8(0)), total: Int = 0 }

fn Cover.gain_from(self, rays: [u32]) -> Int { rays.count(ray => @leaves_on[ray] == 0) }

fn Cover.add(edit self, rays: [u32]) {
  @total += @gain_from(rays)
  for ray in rays { @leaves_on[ray] += 1 }
}

fn Cover.remove(edit self, rays: [u32]) {
  for ray in rays { @leaves_on[ray] -= 1 }
  @total -= @gain_from(rays)
}

fn poses_to_try(turn_step: Int) -> List<Pose> {
  require turn_step > 0

  var poses = List<Pose>()
  for turn in 0..360 by turn_step {
    for tilt in -max_tilt..=max_tilt by step { poses.push(Pose { turn, tilt }) }
  }

  poses
}

// The spiral is a fair rival, so it starts from whichever turn and tilt suit the plot best.
pub fn best_spiral_start(plot: Plot) -> Pose {
  skies = skies_over(plot)
  best = poses_to_try(2 * step).max_by(start => {
    var cover = Cover {}
    for i, pose in spiral.from(start, plot.leaves.size) {
      cover.add(rays_reached(skies, plot.leaves[i], pose))
    }

    cover.total
  })

  best else panic("there are always poses to try")
}

data Choice { pose: Pose, rays: List<u32> }
data Found { poses: List<Pose>, total: Int }

pub fn best_arrangement(plot: Plot) -> List<Pose> {
  (skies, poses) = (skies_over(plot), poses_to_try(step))
  choices = plot.leaves.map(leaf => poses.map(pose => Choice {
    pose,
    rays: rays_reached(skies, leaf, pose),
  }))

  var rng = random.new(1), best = Found { poses: [], total: -1 }
  for _ in 0..attempts {
    found = climb(choices, choices.map(_ => rng.below(poses.size)))
    if found.total > best.total { best = found }
  }

  best.poses
}

// Moves one leaf at a time to its best pose, until none can do better. `picks` says which of its
// choices each leaf starts from.
fn climb(choices: [List<Choice>], take picks: List<Int>) -> Found {
  var cover = Cover {}, total_before = -1
  for leaf, pick in picks { cover.add(choices[leaf][pick].rays) }
  while cover.total > total_before {
    total_before = cover.total
    for leaf, options in choices {
      cover.remove(options[picks[leaf]].rays)
      picks[leaf] = cover.best_of(options)
      cover.add(options[picks[leaf]].rays)
    }
  }

  Found {
    poses: List.filled_by(picks.size, leaf => choices[leaf][picks[leaf]].pose),
    total: cover.total,
  }
}

fn Cover.best_of(self, options: [Choice]) -> Int {
  var best = 0, best_gain = -1
  for i, option in options {
    // A pose that reaches too few rays can't win, so there's no need to count.
    if option.rays.size <= best_gain { continue }
    gain = @gain_from(option.rays)
    if gain > best_gain { (best, best_gain) = (i, gain) }
  }

  best
}

// What a hint can ask for.
pub type Change = move(leaf: Size, pose: Pose) | trade(lower: Size, upper: Size)

// The move that catches the most, if that's more than now, or else the trade that does. Pinned
// leaves aren't tried.
pub fn best_change(plot: Plot, poses: [Pose], pinned: Pins) -> Change? {
  claim if result is some(:trade(lower, upper)) { lower < upper }
  claim match result {
    some(:move(leaf, _)) => not pinned.has(leaf)
    some(:trade(lower, upper)) => not pinned.has(lower) and not pinned.has(upper)
    none => true
  }

  skies = skies_over(plot)
  if best_move(skies, plot.leaves, poses, pinned) is some(move) { return move }
  best_trade(skies, plot.leaves, poses, pinned)
}

// The rays that each leaf reaches as it stands, and what they cover together.
fn survey(skies: [Sky], leaves: [Leaf], poses: [Pose]) -> (List<List<u32>>, Cover) {
  reached = List.filled_by(leaves.size, leaf => rays_reached(skies, leaves[leaf], poses[leaf]))
  var cover = Cover {}
  for rays in reached { cover.add(rays) }
  (reached, cover)
}

// Here and below, a change has to beat all those before it, so the order of the loops settles ties.
fn best_move(skies: [Sky], leaves: [Leaf], poses: [Pose], pinned: Pins) -> Change? {
  (reached, cover) = survey(skies, leaves, poses)
  var best: Change? = none, most = cover.total
  for leaf, rays in reached {
    if pinned.has(leaf) { continue }
    var others = copy cover
    others.remove(rays)
    for pose in poses_to_try(step) {
      total = others.total + others.gain_from(rays_reached(skies, leaves[leaf], pose))
      if total > most { (best, most) = (:move(leaf, pose), total) }
    }
  }

  best
}

fn best_trade(skies: [Sky], leaves: [Leaf], poses: [Pose], pinned: Pins) -> Change? {
  (reached, cover) = survey(skies, leaves, poses)
  var best: Change? = none, most = cover.total
  for lower in 0..leaves.size {
    for upper in lower + 1..leaves.size {
      if pinned.has(lower) or pinned.has(upper) { continue }
      var traded = copy cover
      for (leaf, pose) in [(lower, poses[upper]), (upper, poses[lower])] {
        traded.remove(reached[leaf])
        traded.add(rays_reached(skies, leaves[leaf], pose))
      }

      if traded.total > most { (best, most) = (:trade(lower, upper), traded.total) }
    }
  }

  best
}
