import random
import ../rules/leaf { Leaf, Pose }
import ../rules/levels
import ../rules/light
import ../rules/space { Heading }

const large = Leaf { outline: :oval, height: 150.0, stalk: 20.0, length: 140.0, width: 90.0 }
const small = Leaf { ..large, height: 170.0, length: 70.0 }

fn is_painted_over(front: Part, back: Part, poses: [Pose], from: Heading) -> Bool {
  order = back_to_front([large.placed(poses[0]), small.placed(poses[1])], from.frame())
  expect order.size == 5
  (order.find(front) else -1) > (order.find(back) else 5)
}

test "a small upper leaf is painted over a large one that reaches nearer the eye" {
  poses = [Pose { turn: 0 }, Pose { turn: 0 }]
  expect is_painted_over(:leaf(1), :leaf(0), poses, Heading { bearing: 0.0, rise: 34.0 })
}

test "a lower leaf that's raised above a drooping one is painted over it" {
  poses = [Pose { turn: 0, tilt: 40 }, Pose { turn: 0, tilt: -40 }]
  expect is_painted_over(:leaf(0), :leaf(1), poses, Heading { bearing: 0.0, rise: 90.0 })
}

test "the stem is painted over a leaf behind it, and under one in front" {
  (poses, from) = ([Pose { turn: 180 }, Pose { turn: 0 }], Heading { bearing: 0.0, rise: 34.0 })
  expect is_painted_over(:stem(2), :leaf(0), poses, from)
  expect is_painted_over(:leaf(1), :stem(0), poses, from)
}

test "once the holes are cut, the last leaf that's painted at each point is the nearest" (
  seed: u32,
) {
  set_time_limit(120s)
  var rng = random.new(seed)
  spread = 1 + rng.below(360)
  poses = List.filled_by(12, _ => Pose { turn: rng.below(spread), tilt: rng.below(91) - 45 })
  leaves = levels.plot_for(:corner, 1).placed(poses)
  eye_frame = Heading { bearing: 360.0 * rng.float(), rise: 10.0 + 80.0 * rng.float() }.frame()
  sight = Beam { frame: eye_frame, spacing: 6.0 }

  order = back_to_front(leaves, eye_frame)
  cut = holes(leaves, order, eye_frame)
  var on_top = List<Size?>.filled(beam.ray_count, none)
  for part in order {
    :leaf(i) = part else continue
    open = cut[i]
      .filter(hole => not hole.is_empty())
      .flat_map(corners => sight.crossings(Surface { corners, normal: leaves[i].frame.up }))
    missing = Set.of(open.map(crossing => crossing.ray))
    for crossing in sight.crossings(leaves[i].blade()) {
      if not missing.has(crossing.ray) { on_top[crossing.ray] = i }
    }
  }

  // In a dead heat, either leaf will do.
  crossings = leaves.map(placed => sight.crossings(placed.blade()))
  for ray, hit in light.first_hits(crossings) {
    nearest = hit else continue
    shown = on_top[ray] else panic("a leaf is missing")
    expect crossings[shown].has(beam.Crossing { ray, distance: nearest.distance })
  }
}
