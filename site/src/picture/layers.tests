import ../rules/leaf { Leaf, Pose }
import ../rules/space { Heading }

const large = Leaf { outline: :oval, height: 150.0, stalk: 20.0, length: 140.0, width: 90.0 }
const small = Leaf { ..large, height: 170.0, length: 70.0 }

fn is_painted_over(front: Part, back: Part, poses: [Pose], from: Heading) -> Bool {
  order = back_to_front([large.placed(poses[0]), small.placed(poses[1])], from.frame())
  expect order.size == 5
  (order.find(front) else -1) > (order.find(back) else 5)
}

test "a small upper leaf is painted over a large one that reaches nearer the eye" {
  poses = [Pose { turn: 0 }, Pose { turn: 0 }]
  expect is_painted_over(:leaf(1), :leaf(0), poses, Heading { bearing: 0.0, rise: 34.0 })
}

test "a lower leaf that's raised above a drooping one is painted over it" {
  poses = [Pose { turn: 0, tilt: 40 }, Pose { turn: 0, tilt: -40 }]
  expect is_painted_over(:leaf(0), :leaf(1), poses, Heading { bearing: 0.0, rise: 90.0 })
}

test "the stem is painted over a leaf behind it, and under one in front" {
  (poses, from) = ([Pose { turn: 180 }, Pose { turn: 0 }], Heading { bearing: 0.0, rise: 34.0 })
  expect is_painted_over(:stem(2), :leaf(0), poses, from)
  expect is_painted_over(:leaf(1), :stem(0), poses, from)
}
