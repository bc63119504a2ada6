import json
import test_tabs { css, open_tab, wait }
import ../helpers {
  Unmeasured, arrange, blade, progress_with, readings, run_day, save_progress, save_text,
  saved_progress, stars, start_day, top, wait_for_goal,
}
import ../rules/challenge { Challenge }
import ../rules/day
import ../rules/seedling
import ../views/layout { Layout }

with test_tabs, Layout = Unmeasured {}

test "the open plot and its arrangement outlast a reload" {
  tab = open_tab("/")
  tab.click("Open Bed")
  tab.type("Turn", "77")
  tab.reload()
  expect tab.has_text(css("h2"), "Open Bed") and readings(tab)[1] == "77° E"
}

test "the best day is kept with its stars, and a worse one doesn't replace it" {
  set_time_limit(120s)
  tab = open_tab("/")
  arrange(tab, Challenge(levels.plot_for(:sprout, 1)).best.poses)
  best = readings(tab)
  start_day(tab)
  expect stars(tab, "First Leaves") == 0 and not tab.is_visible("Next plot")
  tab.click("Skip to evening")
  expect stars(tab, "First Leaves") == 3 and not tab.is_visible("Go back to it")

  tab.click("Start over")
  run_day(tab)
  tab.reload()
  wait_for_goal(tab)
  expect stars(tab, "First Leaves") == 3 and tab.is_visible("Your best is 4,527.")
  tab.click("Go back to it")
  expect readings(tab) == best
  tab.click("Next plot")
  expect tab.has_text(css("h2"), "Open Bed") and stars(tab, "Open Bed") == 0
}

test "a day that's left for another plot counts for the plot that it ran in" {
  tab = open_tab("/")
  start_day(tab)
  tab.click("Open Bed")
  expect not tab.has_text(css(".record"), "Your best")
  tab.click("First Leaves")
  expect tab.has_text(css(".record"), "Your best")
}

test "another tab's move shows here, and Undo can't wipe it out" {
  (first, second) = (open_tab("/"), open_tab("/"))
  first.type("Turn", "10")
  wait(100ms)
  second.type("Tilt", "30")
  wait(100ms)
  expect readings(first) == ["Leaf 1", "10° N", "30° up"] and first.is_disabled("Undo")
}

test "a saved arrangement that doesn't fit the seedling is set aside" {
  tab = open_tab("/")
  save_text(
    tab,
    each(
      `{"arrangements":{"sprout":[{"turn":5}]},"records":{"sprout":{"poses":[],"total":9,"stars":1}}}`,
      `{"arrangements":{"sprout":[{"turn":999},{"turn":1},{"turn":1},{"turn":1}]}}`,
      "not JSON",
    ),
  )
  tab.reload()
  expect readings(tab)[1] == "290° W" and not tab.is_visible("Go back to it")
}

test "a saved record that doesn't fit the seedling has no stars, and a real day takes its place" {
  set_time_limit(120s)
  tab = open_tab("/")
  save_text(tab, `{"records":{"sprout":{"poses":[],"total":9999,"stars":1}}}`)
  tab.reload()
  expect stars(tab, "First Leaves") == 0 and not tab.has_text(css(".record"), "Your best")

  run_day(tab)
  tab.reload()
  expect stars(tab, "First Leaves") == 0 and tab.is_visible("Your best is 3,546.")
}

test "a plot that isn't open shows its record's stars only if that fits its own seedling" {
  tab = open_tab("/")
  four = Record { poses: seedling.huddle(4), total: 9999, stars: 2 }
  seven = Record { ..four, poses: seedling.huddle(7) }
  save_text(tab, json.fill(`{"records":{"open_bed":?,"fence":?,"wild":?}}`, four, seven, four))
  tab.reload()
  expect ["Open Bed", "Morning Fence", "Wild Patch"].map(plot => stars(tab, plot)) == [0, 2, 0]
}

test "one plot's bad arrangement loses nothing else, even once the page has saved again" {
  set_time_limit(120s)
  tab = open_tab("/")
  challenge = Challenge(levels.plot_for(:fence, 1))
  in_fence = Record.of(challenge.best, challenge)
  damaged = json.fill(
    `{"arrangements":{"sprout":[{"turn":999},{"turn":1},{"turn":1},{"turn":1}],"fence":?},"records":{"sprout":?,"fence":?}}`,
    List.filled(7, Pose { turn: 77 }),
    Record { poses: top, total: 4527, stars: 3 },
    in_fence,
  )
  save_text(tab, damaged)
  tab.reload()
  expect readings(tab)[1] == "290° W" and tab.is_visible("Your best is 4,527.")

  tab.click("Morning Fence")
  tab.reload()
  wait_for_goal(tab)
  expect readings(tab)[1] == "77° E"
    and tab.is_visible("Your best is {in_fence.total.with_commas()}.")
  expect stars(tab, "First Leaves") == 3 and stars(tab, "Morning Fence") == 3
  expect tab.stored(:local, "progress.replaced") == damaged
}

test "the largest and smallest numbers that could be saved don't break the page" {
  set_time_limit(120s)
  tab = open_tab("/")
  extreme = each(Int.max_value(), Int.min_value())
  save_text(
    tab,
    json.fill(
      `{"last_level":"wild","wild_seed":?,"records":{"sprout":{"poses":?,"total":?,"stars":1},"fence":?}}`,
      extreme,
      seedling.huddle(4),
      extreme,
      Record { poses: seedling.huddle(7), total: 5000, stars: 2 },
    ),
  )
  tab.reload()
  expect tab.has_text(css("h2"), "Wild Patch") and readings(tab)[1] == "290° W"
  tab.click("First Leaves")
  expect tab.count(css(".record")) == 1 and stars(tab, "Morning Fence") == 2
}

test "sowing another wild seedling asks first only if there's work to lose" {
  set_time_limit(120s)
  tab = open_tab("/")
  tab.click("Wild Patch")
  first = blade(tab, 1)
  tab.click("Sow another")
  expect blade(tab, 1) != first

  tab.type("Turn", "10")
  run_day(tab)
  tab.click("Sow another")
  tab.click("Cancel")
  expect readings(tab)[1] == "10° N" and tab.has_text(css(".record"), "Your best")

  tab.click("Sow another")
  tab.click("Dig it up")
  expect readings(tab)[1] == "290° W" and tab.is_disabled("Undo")
  expect tab.is_visible("Ready for a day") and not tab.has_text(css(".record"), "Your best")
}

test "a seedling that another tab digs up in the middle of a day leaves no record" {
  set_time_limit(120s)
  first = open_tab("/")
  first.click("Wild Patch")
  second = open_tab("/")
  first.click("Next leaf down")
  start_day(first)
  second.click("Sow another")
  second.click("Dig it up")
  wait(100ms)
  first.click("Skip to evening")
  expect blade(first, 1) == blade(second, 1) and not first.has_text(css(".record"), "Your best")
}

test "a move that's under way is dropped when another tab sows a seedling of another size" {
  tab = open_tab("/")
  tab.click("Wild Patch")
  tab.type("Turn", "10")
  expect tab.count(css(".scene .leaf")) == 8
  save_text(tab, `{"last_level":"wild","wild_seed":2}`)
  wait(100ms)
  expect tab.count(css(".scene .leaf")) == 10 and readings(tab)[1] == "290° W"
}

// A tab that's frozen doesn't hear what the others save.
test "a tab that missed a sowing saves neither its day nor its move over the new seedling's" {
  set_time_limit(120s)
  tab = open_tab("/")
  tab.click("Wild Patch")
  tab.type("Turn", "10")
  wait_for_goal(tab)
  is_moving = each(false, true)
  if is_moving { run_day(tab) }

  poses = List.filled(levels.plot_for(:wild, 2).leaves.size, Pose { turn: 77 })
  var sown = Progress { ..progress_with(:wild, poses), wild_seed: 2 }
  total = day.run(levels.plot_for(:wild, 2), poses).score.total
  sown.records["wild"] = Record { poses, total, stars: 0 }
  save_progress(tab, sown, is_heard: false)

  if is_moving { tab.click("Start over") } else { run_day(tab) }
  expect saved_progress(tab) == sown
  expect readings(tab)[1] == "77° E" and tab.is_visible("Your best is {total.with_commas()}.")
}

test "a tab that missed another's work on the wild seedling still asks before digging it up" {
  tab = open_tab("/")
  tab.click("Wild Patch")
  poses = List.filled(levels.plot_for(:wild, 1).leaves.size, Pose { turn: 77 })
  save_progress(tab, progress_with(:wild, poses), is_heard: false)
  tab.click("Sow another")
  tab.click("Cancel")
  expect readings(tab)[1] == "77° E"
}

test "the game can be played in a browser that won't save it" {
  tab = open_tab("/")
  tab.set_storage_full(true)
  tab.type("Turn", "77")
  tab.type("Tilt", "10")
  expect readings(tab) == ["Leaf 1", "77° E", "10° up"]
}

test "a tab that missed another's arrangement doesn't save its own old one over it" {
  tab = open_tab("/")
  worked = progress_with(:sprout, List.filled(4, Pose { turn: 77, tilt: 20 }))
  save_progress(tab, worked, is_heard: false)
  tab.press_in("The garden", "right")
  expect saved_progress(tab) == worked
  expect readings(tab) == ["Leaf 1", "77° E", "20° up"]
}

test "agreeing to dig up one seedling doesn't dig up the next, which another tab has worked on" {
  set_time_limit(120s)
  first = open_tab("/")
  first.click("Wild Patch")
  first.type("Turn", "10")
  first.click("Sow another")

  second = open_tab("/")
  second.click("Sow another")
  second.click("Dig it up")
  second.type("Turn", "77")
  run_day(second)
  wait(100ms)

  first.click("Dig it up")
  wait(100ms)
  expect readings(second)[1] == "77° E" and second.has_text(css(".record"), "Your best")
  expect blade(first, 1) == blade(second, 1)
}
