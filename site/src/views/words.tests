import ../rules/levels

expect turn(22) == "22° N" and turn(23) == "23° NE" and turn(270) == "270° W"
expect turn(337) == "337° NW" and turn(338) == "338° N"
expect tilt(0) == "flat" and tilt(5) == "5° up" and tilt(-5) == "5° down"

expect change(1200) == "1,200 more than the day before"
  and change(-3) == "3 fewer than the day before"

expect change(0) == "the same as the day before"

expect against_spiral(2050, 2000) == "2.5% more light than the spiral"
expect against_spiral(1500, 2000) == "25.0% less light than the spiral"
expect against_spiral(2000, 2000) == "Just as much light as the spiral"

// A lead that would round to 0.0% is given in rays.
expect against_spiral(5001, 5000) == "1 ray more than the spiral"
expect against_spiral(4998, 5000) == "2 rays less than the spiral"

test "the verdict says what's next to aim for" {
  challenge = Challenge(levels.plot_for(:sprout, 1))
  (goal, best) = (challenge.goal, challenge.best.score.total)
  expect verdict(goal - 1, challenge).ends_with("spiral, and 1 ray short of the goal.")
  expect verdict(goal, challenge).starts_with("Goal reached! ")
  expect verdict(best - 2, challenge).ends_with("spiral, and 2 rays short of the page's best.")
  expect verdict(best, challenge).starts_with("You matched the page's best! ")
  expect verdict(best + 9, challenge).starts_with("You beat the page's best by 9 rays! ")
}

test "a leaf's worst loss names the leaf that took most, or else the surroundings" {
  expect worst_loss(Loss { to_leaves: [0, 7, 30, 2], to_scenery: 29 })
    == "It lost most to leaf 3: 30 rays."
  expect worst_loss(Loss { to_leaves: [0, 7], to_scenery: 8 })
    == "It lost most to the surroundings: 8 rays."
  expect worst_loss(Loss { to_leaves: [0, 0] }) == "Nothing shaded it all day."
}

test best_day {
  4103, Help {}                                  => "Your best is 4,103."
  4103, Help { hints: 1 }                        => "Your best is 4,103, with 1 hint."
  4112, Help { hints: 2 }                        => "Your best is 4,112, with 2 hints."
  4527, Help { has_seen_answer: true }           => "Your best is 4,527, after seeing the answer."
  4527, Help { hints: 2, has_seen_answer: true } => "Your best is 4,527, after seeing the answer."
}
