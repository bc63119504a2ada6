import test_tabs { BrowserTab, css, open_tab }
import ./helpers { hint_words, open_window, run_day, sun_x, take_hint }
import ./rules/day
import ./rules/levels
import ./rules/seedling

with test_tabs

test "README.md's first round goes as it says" {
  set_time_limit(120s)
  tab = open_tab("/")
  run_day(tab)
  expect tab.texts(css(".total strong")) == ["3,546"]
  take_hint(tab)
  expect hint_words(tab) == ["Leaf 2 has a better place. The plant could catch 4,103 rays."]
  for step in ["Show me", "Move it"] { tab.click(step) }
  run_day(tab)
  expect tab.texts(css(".total strong")) == ["4,103"]
  expect tab.texts(css(".mark")) == ["Spiral 4,270", "Goal 4,442", "Page's best 4,527"]
}

test "each plot shows its own seedling" {
  set_time_limit(120s)
  tab = open_tab("/")
  expect tab.count(css(".scene .leaf")) == 4
  tab.click("Crowded Corner")
  expect tab.count(css(".scene .leaf")) == 12
  expect tab.texts(css("nav [aria-current=true]")) == ["Crowded Corner"]
}

fn dots_on(tab: BrowserTab, leaf: Int) -> Int {
  (tab.attribute(css("[data-leaf='{leaf}'] .rays"), "d") else "").bytes.count(byte => byte == 'M')
}

test "each leaf has a dot for every ray that it catches at the chosen hour" {
  set_time_limit(120s)
  tab = open_tab("/")
  tab.click("Morning Fence")
  hour = each(7, 12, 17)
  tab.type("Hour", "{hour}")
  score = day.expose(levels.plot_for(:fence, 1), seedling.huddle(7), hour).score
  expect List.filled_by(7, i => dots_on(tab, i + 1)) == score.by_leaf
  expect tab.texts(css(".clock > *")) == ["{hour}:00", "{score.total} rays caught"]
}

test "the sun crosses from left to right, and the shadows follow it" {
  set_time_limit(120s)
  tab = open_tab("/")
  tab.click("Above")
  tab.type("Hour", "7")
  morning_shade = tab.attribute(css("[data-leaf='1'] .shade"), "d")
  expect sun_x(tab) < -250.0
  tab.type("Hour", "12")
  expect sun_x(tab).abs() < 1.0
  tab.type("Hour", "17")
  expect sun_x(tab) > 250.0
  expect tab.attribute(css("[data-leaf='1'] .shade"), "d") != morning_shade
}

test "later plots show their fences and neighbors" {
  set_time_limit(120s)
  tab = open_tab("/")
  expect tab.count(css(".fence")) == 0 and tab.count(css(".neighbor")) == 0
  tab.click("Crowded Corner")
  expect tab.count(css(".fence")) == 2 and tab.count(css(".neighbor")) == 2
}

test "from the sun's eye, a fence is in front of the plant only while it's on the sun's side" {
  set_time_limit(120s)
  tab = open_tab("/")
  tab.click("Morning Fence")
  tab.click("Sun's eye")
  tab.type("Hour", "8")
  expect tab.count(css(".in-front .fence")) == 1 and tab.count(css(".sun")) == 0
  tab.type("Hour", "16")
  expect tab.count(css(".in-front .fence")) == 0 and tab.count(css(".fence")) == 1
}

test "the page fits a phone" {
  set_time_limit(120s)
  tab = open_window(360, 740)
  tab.click("Morning Fence")
  run_day(tab)
  for part in ["html", ".overlay", ".segmented", ".scoreboard", ".leaf-controls", ".timeline"] {
    expect not tab.overflows_horizontally(css(part))
  }
}

test "nothing that someone does at random breaks the page" {
  set_time_limit(300s)
  tab = open_tab("/")
  tab.set_frame_rate(4)
  tab.run_random_steps(60)
}
