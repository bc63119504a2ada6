import random
import ../helpers { after_the_trade, first_spiral, needs_a_trade, posed, top, untouched, worth }
import ./leaf { Leaf }
import ./levels
import ./seedling

// The leaves that a hint names, the plant that it leads to, and what it promises.
data Advice { leaves: List<Size>, poses: List<Pose>, total: Int }

fn advice(plot: Plot, poses: List<Pose>, pinned: Pins = Set()) -> Advice? {
  find(plot, poses, pinned: pinned)
    .map(it => Advice { leaves: it.leaves, poses: it.poses, total: it.total })
}

fn in_sprout(poses: List<Pose>) -> Advice? { advice(levels.plot_for(:sprout, 1), poses) }

test "a hint moves the leaf that gains the most, and the next goes on from there" {
  expect in_sprout(untouched)
    == Advice { leaves: [1], poses: posed([(290, 0), (165, -15), (40, 0), (315, 0)]), total: 4103 }
  next = in_sprout(posed([(290, 0), (165, -15), (40, 0), (315, 0)]))
  expect next?.leaves == [0] and next?.total == 4358
}

test "the other leaves stay as they are, though they aren't at multiples of 15°" {
  expect in_sprout(first_spiral)
    == Advice { leaves: [2], poses: posed([(300, 0), (78, 0), (180, -15), (353, 0)]), total: 4400 }
}

test "a tie goes to the lowest leaf" {
  rival = posed([(45, 0), (300, 0), (225, 0), (135, 0)])
  expect worth(rival) == 4264
  expect in_sprout(posed([(45, 0), (45, 0), (225, 0), (135, 0)]))
    == Advice { leaves: [0], poses: posed([(330, 15), (45, 0), (225, 0), (135, 0)]), total: 4264 }
}

test "two leaves trade poses when no single move helps" {
  expect in_sprout(needs_a_trade) == Advice { leaves: [0, 1], poses: after_the_trade, total: 4473 }
}

test "there's no hint when no trade helps either" {
  expect find(levels.plot_for(:sprout, 1), top) is none
}

test "hints allow for fences and neighbors" {
  set_time_limit(120s)
  corner = find(levels.plot_for(:corner, 1), seedling.huddle(12)) else panic("there's no hint")
  expect corner.leaves == [4] and corner.poses[4] == Pose { turn: 165, tilt: -15 }
  expect corner.total == 3953
  expect find(levels.plot_for(:wild, 1), seedling.huddle(8))?.total == 3078
}

test "a hint is open until its own leaf catches as much, or another leaf or the plot changes" {
  plot = levels.plot_for(:sprout, 1)
  hint = find(plot, seedling.huddle(4)) else panic("there's no hint")
  (leaf, turn, tilt, standing) = each(
    (1, 90, 0, Standing.open),
    (1, 155, 0, Standing.open),
    (1, 165, -15, Standing.found),
    (1, 155, -10, Standing.found),
    (2, 41, 0, Standing.lost),
    (0, 290, 1, Standing.lost),
  )
  var poses = seedling.huddle(4)
  poses[leaf] = Pose { turn, tilt }
  expect hint.standing(plot, poses) == standing
  expect hint.standing(Plot { ..plot, season: :autumn }, poses) == :lost
}

test "a pin loses a hint only by holding one of its own leaves away from its place" {
  plot = levels.plot_for(:sprout, 1)
  trade = find(plot, needs_a_trade) else panic("there's no hint")
  half_done = posed([(180, -15), (180, -15), (105, 0), (0, 15)])
  expect trade.standing(plot, half_done, pinned: Set.of([0, 2, 3])) == :open
  expect trade.standing(plot, half_done, pinned: Set.of([1])) == :lost
  expect trade.standing(plot, trade.poses, pinned: Set.of([0, 1])) == :found
}

// The rule as it's written, with a whole day for each thing that it tries.
fn slow_advice(plot: Plot, poses: List<Pose>, pinned: Pins = Set()) -> Advice? {
  var moves = List<Advice>(), trades = List<Advice>()
  for leaf in 0..poses.size {
    for turn in 0..360 by 15 {
      for tilt in -45..=45 by 15 {
        var moved = poses
        moved[leaf] = Pose { turn, tilt }
        moves.push(Advice { leaves: [leaf], poses: moved, total: day.run(plot, moved).score.total })
      }
    }

    for other in leaf + 1..poses.size {
      var traded = poses
      (traded[leaf], traded[other]) = (poses[other], poses[leaf])
      total = day.run(plot, traded).score.total
      trades.push(Advice { leaves: [leaf, other], poses: traded, total })
    }
  }

  now = day.run(plot, poses).score.total
  for tried in [moves, trades] {
    free = tried.filter(it => not it.leaves.any(leaf => pinned.has(leaf)))
    best = free.filter(it => it.total > now).min_by(it => {
      pose = it.poses[it.leaves[0]]
      (-it.total, it.leaves, pose.turn, pose.tilt)
    })

    if best is not none { return best }
  }

  none
}

// Follows hints from a random plant until none is left, and gives each plant on the way.
fn trail(plot: Plot, seed: Int) -> List<List<Pose>> {
  var rng = random.new(seed)
  var plants: List<List<Pose>> = [
    plot.leaves.map(_ => Pose { turn: rng.below(360), tilt: rng.below(91) - 45 }),
  ]
  while find(plot, plants[plants.size - 1]) is some(hint) { plants.push(hint.poses) }
  plants
}

test "from a random plant to one that can't be helped, each hint is the slow model's" {
  set_time_limit(120s)
  seed = each(0..3)
  wild = levels.plot_for(:wild, seed)
  plot = Plot { ..wild, leaves: wild.leaves[..3] }
  for poses in trail(plot, seed) { expect advice(plot, poses) == slow_advice(plot, poses) }
}

// Leaves this small catch few rays, so many of their poses tie.
test "ties between turns and tilts go as in the slow model" {
  set_time_limit(120s)
  leaves = seedling.grow(2, 9).map(leaf => Leaf { ..leaf, length: 9.0, width: 6.0 })
  plot = Plot { leaves }
  for poses in trail(plot, each(0..3)) { expect advice(plot, poses) == slow_advice(plot, poses) }
}

test "a trade is the slow model's too" {
  set_time_limit(120s)
  (plot, poses) = (levels.plot_for(:sprout, 1), needs_a_trade)
  expect advice(plot, poses) == slow_advice(plot, poses)
}

test "whichever leaves are pinned, the hint is the slow model's among the rest" {
  set_time_limit(120s)
  plot = levels.plot_for(:sprout, 1)
  poses = each(seedling.huddle(4), needs_a_trade)
  pinned = Set.of(each<List<Int>>([0], [1], [2], [0, 1, 3], [0, 1, 2, 3]))
  expect advice(plot, poses, pinned: pinned) == slow_advice(plot, poses, pinned: pinned)
}
