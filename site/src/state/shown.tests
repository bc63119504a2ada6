import test_tabs { css, open_tab }
import ../helpers {
  Unmeasured, blade, column, fills, readings, run_day, see_answer, start_day, wait_for_goal,
}
import ../rules/challenge { Challenge }
import ../rules/levels
import ../views/words
import ../views/layout { Layout }

with test_tabs, Layout = Unmeasured {}

test "a rival is shown with its own poses, colors and figures, and can't be moved" {
  tab = open_tab("/")
  wait_for_goal(tab)
  challenge = Challenge(levels.plot_for(:sprout, 1))
  (label, known) = each(("Spiral", challenge.spiral), ("Page's best", challenge.best))
  own = blade(tab, 1)
  if label == "Spiral" { tab.click(label) } else { see_answer(tab) }
  expect readings(tab)
    == ["Leaf 1", words.turn(known.poses[0].turn), words.tilt(known.poses[0].tilt)]
  expect column(tab, 2) == known.score.by_leaf.reversed() + [known.score.total]
  stolen = known.losses.map(loss => loss.to_leaves.sum())
  expect column(tab, 3) == stolen.reversed() + [stolen.sum()]
  expect fills(tab) == tint.of_leaves(challenge.plot, known.score)
  expect tab.texts(css(".clock span")) == ["{known.hours[3].total} rays caught"]
  expect blade(tab, 1) != own and tab.is_disabled("Turn")

  // None of that is the player's.
  expect tab.is_visible("Ready for a day") and tab.count(css(".earned")) == 0
  tab.click("Yours")
  expect blade(tab, 1) == own and column(tab, 2).is_empty()
}

test "running the day while a rival shows runs the player's own plant" {
  tab = open_tab("/")
  see_answer(tab)
  run_day(tab)
  expect readings(tab)[1] == "290° W" and tab.count(css(".earned")) == 0
}

test "looking at a rival in the middle of a day finishes the day" {
  tab = open_tab("/")
  start_day(tab)
  tab.click("Spiral")
  expect tab.is_visible("Run the day") and column(tab, 2).last() == 4270
}

test "a player can start from the spiral, which ties with it, and can undo that" {
  tab = open_tab("/")
  wait_for_goal(tab)
  tab.click("Spiral")
  tab.click("Start from this spiral")
  run_day(tab)
  expect tab.texts(css(".verdict"))
    == ["Just as much light as the spiral, and 172 rays short of the goal."]
  tab.click("Undo")
  expect readings(tab)[1] == "290° W"
}

test "the bud opens only on a plant that has reached the goal" {
  tab = open_tab("/")
  run_day(tab)
  expect tab.count(css(".bud.open")) == 0
  tab.click("Spiral")
  expect tab.count(css(".bud.open")) == 0
  see_answer(tab)
  expect tab.count(css(".bud.open")) == 1
}
