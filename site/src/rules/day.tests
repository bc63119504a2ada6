import random
import ./leaf { Leaf }
import ./levels
import ./outline { Outline }
import ./scenery { Fence, Neighbor }
import ./space { Surface, Vector }
import ./sun { Season }

const low = Leaf { outline: :heart, height: 150.0, stalk: 20.0, length: 100.0, width: 90.0 }
const high = Leaf { ..low, height: 170.0 }
const north = Pose { turn: 0 }
const south = Pose { turn: 180 }

const east_fence = Fence {
  from: Vector { x: 200.0, y: -300.0 },
  to: Vector { x: 200.0, y: 300.0 },
  height: 400.0,
}

test "an upper leaf shades the one below it, and loses nothing itself" {
  plot = Plot { leaves: [low, high] }
  (stacked, apart) = (run(plot, [north, north]), run(plot, [north, south]))
  expect stacked.score.by_leaf[0] < apart.score.by_leaf[0] / 2
  expect stacked.losses[1] == Loss { to_leaves: [0, 0] }

  // What the lower leaf lost is just what it would have caught alone.
  alone = run(Plot { leaves: [low] }, [north])
  expect stacked.score.by_leaf[0] + stacked.losses[0].to_leaves[1] == alone.score.total
}

test "of two leaves in the very same place, the one that's listed first takes every ray" {
  (twins, alone) =
    (run(Plot { leaves: [low, low] }, [north, north]), run(Plot { leaves: [low] }, [north]))
  expect alone.score.total > 0 and twins.score.by_leaf == [alone.score.total, 0]
  expect twins.losses == [Loss { to_leaves: [0, 0] }, Loss { to_leaves: [alone.score.total, 0] }]
}

test "a fence to the east takes the morning, and leaves the afternoon" {
  open = run(Plot { leaves: [low] }, [north])
  fenced = run(Plot { leaves: [low], fences: [east_fence] }, [north])
  expect fenced.hours[1].total < open.hours[1].total / 3
  expect fenced.hours[5..] == open.hours[5..]
  expect fenced.losses[0].to_scenery == open.score.total - fenced.score.total
}

test "what a leaf caught, had stolen and had blocked is what it would catch alone in the open" (
  poses: [Pose; 12],
) {
  set_time_limit(120s)
  plot = levels.plot_for(:corner, 1)
  day = run(plot, poses.map(pose => pose))
  for i, loss in day.losses {
    alone = run(Plot { leaves: [plot.leaves[i]], season: plot.season }, [poses[i]])
    expect day.score.by_leaf[i] + loss.to_leaves.sum() + loss.to_scenery == alone.score.total
  }
}

test "the running score starts with the first hour, and ends as the day's" {
  day = run(Plot { leaves: [low, high] }, [north, south])
  expect day.score_by(first_hour) == day.hours[0]
  expect day.score_by(last_hour) == day.score
}

// The plain way to sample sunlight is to follow each ray by itself. This shares only the rays' and
// the surfaces' places with the real one.
fn follow_each_ray(plot: Plot, poses: [Pose], hour: Hour) -> List<Int> {
  (rays, surfaces) = (beam.at_hour(plot.season, hour), plot.surfaces(poses))
  var scores = List.filled(poses.size, 0)
  for ray in 0..beam.ray_count {
    start = rays.point_at(Crossing { ray, distance: -5_000_000 })
    var nearest = F64.infinity(), winner = surfaces.size
    for i, surface in surfaces {
      distance = surface.height_of(start) / surface.normal.dot(rays.frame.toward)
      if distance < nearest and surrounds(surface, start - rays.frame.toward * distance) {
        (nearest, winner) = (distance, i)
      }
    }

    if winner < poses.size { scores[winner] += 1 }
  }

  scores
}

// An outline goes once around a point that's inside it.
fn surrounds(surface: Surface, point: Vector) -> Bool {
  if not ((surface.corners[0] - point).length() < 450.0) { return false }
  var angle = 0.0
  for i, corner in surface.corners {
    (a, b) = (corner - point, surface.corners[(i + 1) % surface.corners.size] - point)
    angle += a.cross(b).dot(surface.normal).atan2(a.dot(b))
  }

  angle.abs() > 3.0
}

test "an hour's scores are those of following each ray by itself" {
  set_time_limit(120s)
  var rng = random.new(each(0..12))
  plot = Plot {
    leaves: List.filled_by(5, i => Leaf {
      ..low,
      outline: Outline.all[i],
      height: 130.0 + 17.0 * F64(i),
    }),
    season: Season.all[rng.below(Season.all.size)],
    fences: [east_fence],
    neighbors: [Neighbor { foot: Vector { x: -150.0, y: -200.0 }, height: 520.0, turn: 10 }],
  }

  // The leaves are crowded into half of the compass, so that they shade and cut through each other.
  poses = List.filled_by(5, _ => Pose { turn: rng.below(180), tilt: rng.below(91) - 45 })
  hour = first_hour + rng.below(hour_count)
  expect expose(plot, poses, hour).score.by_leaf == follow_each_ray(plot, poses, hour)
}

test "a neighbor's leaves and flower stop light, and its shadow passes at midday" {
  neighbor = Neighbor { foot: Vector { y: -255.0 }, height: 520.0, turn: 180 }
  plot = Plot { leaves: [low], season: :autumn, neighbors: [neighbor] }
  expect plot.obstacles() == neighbor.leaves().map(placed => placed.blade()) + [neighbor.bloom()]

  (shaded, open) = (run(plot, [north]), run(Plot { ..plot, neighbors: [] }, [north]))

  // At noon this leaf's rays pass the neighbor above its leaves, and the flower takes some.
  expect shaded.hours[5].total < open.hours[5].total * 3 / 4
  expect shaded.hours[0] == open.hours[0] and shaded.hours[10] == open.hours[10]
}
