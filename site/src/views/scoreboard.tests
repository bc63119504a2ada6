import test_tabs { BrowserTab, css, open_tab, wait }
import ../helpers { Unmeasured, arrange, run_day, start_day, wait_for_goal }
import ../rules/day
import ../rules/levels
import ../rules/seedling
import ./layout { Layout }

with test_tabs, Layout = Unmeasured {}

fn marks(tab: BrowserTab) -> List<Text> { tab.texts(css(".mark")) }
fn total(tab: BrowserTab) -> Text { tab.texts(css(".total strong")).join("") }

test "the marks are the plot's own, and no day starts before they're found" {
  set_time_limit(120s)
  tab = open_tab("/")
  wait_for_goal(tab)
  expect marks(tab) == ["Spiral 4,270", "Goal 4,442", "Page's best 4,527"]
  tab.click("Morning Fence")
  expect marks(tab).is_empty() and tab.is_disabled("Run the day")

  // The player doesn't wait for that search, and goes on to another plot.
  tab.click("Open Bed")
  wait_for_goal(tab)
  expect marks(tab) == ["Spiral 5,355", "Goal 5,723", "Page's best 5,907"]
}

test "a first day is scored, and compared with the spiral and the goal" {
  tab = open_tab("/")
  expect tab.is_visible("Ready for a day")
  run_day(tab)
  rays = day.run(levels.plot_for(:sprout, 1), seedling.huddle(4)).score.total
  expect total(tab) == rays.with_commas() and tab.count(css(".earned, .change")) == 0
  percent = (F64(4270 - rays) / 42.7).to_fixed(1)
  expect tab.texts(css(".verdict")) == [
    "{percent}% less light than the spiral, and {(4442 - rays).with_commas()} rays short of the goal.",
  ]
  expect tab.attribute(css(".marks li:first-child .bar span"), "style")
    == "width: {rays * 100 / 4270}%;"
}

test "setting the leaves as the page's search did earns all three stars" {
  set_time_limit(120s)
  tab = open_tab("/")
  challenge = Challenge(levels.plot_for(:sprout, 1))
  arrange(tab, challenge.spiral.poses)
  run_day(tab)
  expect total(tab) == "4,270" and tab.count(css(".earned")) == 0

  arrange(tab, challenge.best.poses)
  expect tab.has_text(css(".verdict"), "You've moved leaves since that day.")
  run_day(tab)
  expect total(tab) == "4,527" and tab.count(css(".earned")) == 3
  expect tab.texts(css(".change")) == ["257 more than the day before"]
  expect tab.texts(css(".verdict"))
    == ["You matched the page's best! 6.0% more light than the spiral."]
}

test "the score and the chart count only the hours that have passed" {
  tab = open_tab("/")
  tab.set_frame_rate(10)
  challenge = Challenge(levels.plot_for(:sprout, 1))
  (ours, spiral) = (day.run(challenge.plot, seedling.huddle(4)).hours, challenge.spiral.hours)
  start_day(tab)
  wait(700ms)
  expect total(tab) == (ours[0].total + ours[1].total).with_commas()
  expect tab.attribute(css(".chart li:nth-child(2)"), "aria-label")
    == "8:00, {ours[1].total} rays, spiral {spiral[1].total}"
  expect tab.attribute(css(".chart li:nth-child(3)"), "aria-label")
    == "9:00, spiral {spiral[2].total}"

  tallest = spiral.map(hour => hour.total).max() else 0
  expect tab.attribute(css(".chart li:nth-child(2) .caught"), "style")
    == "height: {100 * ours[1].total / tallest}%;"
  expect tab.attribute(css(".chart li:nth-child(2) .rival"), "style")
    == "height: {100 * spiral[1].total / tallest}%;"
}

test "a score between the spiral and the goal fills its share of the second bar, for one star" {
  set_time_limit(120s)
  tab = open_tab("/")
  plot = levels.plot_for(:sprout, 1)
  var poses = Challenge(plot).best.poses
  poses[0] = poses[0].moved(turn: 45)
  rays = day.run(plot, poses).score.total
  expect 4270 < rays < 4442

  arrange(tab, poses)
  run_day(tab)
  widths =
    [1, 2, 3].map(i => tab.attribute(css(".marks li:nth-child({i}) .bar span"), "style") else "")
  expect widths == ["width: 100%;", "width: {100 * (rays - 4270) / 172}%;", "width: 0%;"]
  expect tab.count(css(".earned")) == 1 and tab.count(css("nav .won")) == 1
  expect not tab.is_visible("Next plot")
}

test "the goal itself earns two stars, opens the bud and offers the next plot, and a ray less doesn't" {
  set_time_limit(120s)
  tab = open_tab("/")
  (leaf, turn, rays, stars) = each((0, -35, "4,442", 2), (1, 22, "4,441", 1))
  var poses = Challenge(levels.plot_for(:sprout, 1)).best.poses
  poses[leaf] = poses[leaf].moved(turn: turn)
  arrange(tab, poses)
  run_day(tab)
  expect total(tab) == rays and marks(tab)[1] == "Goal 4,442"
  expect tab.count(css(".earned")) == stars and tab.count(css("nav .won")) == stars
  expect tab.count(css(".bud.open")) == stars - 1 and tab.is_visible("Next plot") == (stars == 2)
}
