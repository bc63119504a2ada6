fn at(ray: beam.Ray, distance: Int) -> Crossing { Crossing { ray, distance } }

test "a ray feeds the nearer leaf, whichever is listed first" {
  hits = first_hits([[at(0, 5), at(1, 9), at(2, 9)], [at(0, 7), at(1, -3)]])
  expect hits[..4].map(end => end.map(hit => Int(hit.surface))) == [some(0), some(1), some(0), none]
  expect Score.of(hits, 2).by_leaf == [2, 1]
}

test "two leaves in the very same place don't both get the ray" {
  score = Score.of(first_hits([[at(3, 5)], [at(3, 5)]]), 2)
  expect score.by_leaf == [1, 0] and score.total == 1
}

test "a fence in front of a leaf takes its ray, and one behind it doesn't" {
  (leaf, fence) = ([at(0, 5), at(1, 5)], [at(0, 1), at(1, 9), at(2, 1)])
  expect Score.of(first_hits([leaf, fence]), 1).total == 1
}

test "a plant with no leaves catches nothing" {
  expect Score.of(first_hits([]), 0) == Score.zero(0)
}

test "scores add up leaf by leaf" {
  morning = Score.of(first_hits([[at(0, 1), at(1, 1)], [at(2, 1)]]), 2)
  evening = Score.of(first_hits([[], [at(0, 1), at(1, 1), at(2, 1)]]), 2)
  expect morning.plus(evening).by_leaf == [2, 4] and morning.plus(evening).total == 6
}
