import ../helpers { cross, top, untouched }
import ./levels

const sprout = levels.plot_for(:sprout, 1)

test "a move spares a pinned leaf, and is no step if it moves no other" {
  var trail = Trail(sprout, untouched)
  trail.toggle_pin(0)
  for _ in 0..2 { trail.move_to(cross) }
  expect trail.now == Version { poses: untouched[..1] + cross[1..], pinned: Set.of([0]) }
  for _ in 0..2 { trail.undo() }
  expect trail.now == Version { poses: untouched } and not trail.can_undo()
  trail.redo()
  expect trail.now == Version { poses: untouched, pinned: Set.of([0]) } and trail.can_redo()
}

test "another tab's move or sowing sets a trail aside, or loses it if it has ever had a pin" {
  (has_pinned, fate) = each((false, Fate.set_aside), (true, Fate.lost))
  var trail = Trail(sprout, untouched)
  if has_pinned {
    trail.toggle_pin(0)
    trail.undo()
  }

  trail.move_to(cross)
  expect trail.fate(sprout, cross) == :in_use and trail.fate(sprout, top) == fate
  expect trail.fate(Plot { ..sprout, season: :autumn }, cross) == fate
}

test "Undo keeps the last 1,000 steps" {
  var trail = Trail(sprout, untouched), steps = 0
  for step in 0..1001 {
    trail.move_to(if step % 2 == 0 { cross } else { top })
  }

  while trail.can_undo() {
    trail.undo()
    steps += 1
  }

  expect steps == 1000 and trail.now.poses == cross
}
