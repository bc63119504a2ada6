import ../helpers { cross, posed, top }

test "only the free leaves are arranged" {
  expect arrange(Set.of([1, 3]), cross, top) == posed([(150, 0), (90, 0), (45, 15), (270, 0)])
  expect arrange(Set(), cross, top) == top
  expect arrange(Set.of([0, 1, 2, 3]), cross, top) == cross
}

test "toggling a leaf pins or unpins it, and no other" {
  expect toggled(Set.of([1]), 3) == Set.of([1, 3])
  expect toggled(Set.of([1, 3]), 1) == Set.of([3])
}
