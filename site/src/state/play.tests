import test_tabs { BrowserTab, css, open_tab, wait }
import ../helpers {
  Unmeasured, arrange, north, open_desktop, readings, run_day, save_text, see_answer, stars,
  start_day, take_hint, top, wait_for_goal,
}
import ../views/layout { Layout }

with test_tabs, Layout = Unmeasured {}

fn plant(tab: BrowserTab) -> Text {
  tab.texts(css("[aria-label=Plant] [aria-pressed=true]")).join("")
}

// The open plot, the hour, the viewpoint and the side that it's seen from.
fn outlook(tab: BrowserTab) -> List<Text> {
  tab.texts(css("nav [aria-current=true], [aria-label=Viewpoint] [aria-pressed=true]"))
    + tab.texts(css(".clock strong"))
    + [north(tab)]
}

test "another plot opens at leaf 1 with the same hour and view, which a reload doesn't keep" {
  set_time_limit(120s)
  tab = open_desktop()
  usual_side = north(tab)
  for button in ["Select leaf 3", "Close"] { tab.click(button) }
  before_walking = north(tab)
  tab.press("q")
  side = north(tab)
  expect side != before_walking
  tab.type("Hour", "14")
  tab.click("Open Bed")
  expect readings(tab)[0] == "Leaf 1" and outlook(tab) == ["Open Bed", "Close", "14:00", side]
  tab.reload()
  expect outlook(tab) == ["Open Bed", "Garden", "10:00", usual_side]
}

fn asks_first(tab: BrowserTab) -> Bool {
  wait_for_goal(tab)
  tab.click("Page's best")
  tab.is_visible("Look at the answer?")
}

test "the first look at a plot's answer asks, and a later best day says that it was seen" {
  set_time_limit(120s)
  tab = open_tab("/")
  expect asks_first(tab) and tab.has_text(css(".marks"), "Page's best 4,527")
  tab.click("Cancel")
  expect plant(tab) == "Yours" and readings(tab)[1] == "290° W"
  run_day(tab)
  expect tab.is_visible("Your best is 3,546.")

  see_answer(tab)
  expect plant(tab) == "Page's best" and tab.is_visible("Your best is 3,546.")
  tab.reload()
  expect not asks_first(tab) and plant(tab) == "Page's best"
  tab.click("Yours")
  arrange(tab, top)
  run_day(tab)
  expect tab.is_visible("Your best is 4,527, after seeing the answer.")
  expect stars(tab, "First Leaves") == 3

  tab.click("Open Bed")
  expect asks_first(tab)
}

test "the spiral is free, and a look at the answer in the middle of a day doesn't count for it" {
  set_time_limit(120s)
  tab = open_tab("/")
  wait_for_goal(tab)
  tab.click("Spiral")
  expect plant(tab) == "Spiral"
  start_day(tab)
  see_answer(tab)
  expect plant(tab) == "Page's best" and tab.is_visible("Your best is 3,546.")
}

test "a seedling that has only had help is dug up only after asking, and its help goes with it" {
  set_time_limit(120s)
  tab = open_tab("/")
  tab.click("Wild Patch")
  see_answer(tab)
  tab.click("Sow another")
  tab.click("Cancel")
  expect not asks_first(tab)
  tab.click("Sow another")
  tab.click("Dig it up")
  expect asks_first(tab)
}

test "the question before sowing names help only if there's been some" {
  set_time_limit(120s)
  tab = open_desktop()
  detail = "Its arrangement, your best day and its stars go with it."
  tab.click("Wild Patch")
  tab.type("Turn", "10")
  tab.click("Sow another")
  expect tab.texts(css("dialog p")) == [detail]
  tab.click("Cancel")
  take_hint(tab)
  tab.click("Sow another")
  expect tab.texts(css("dialog p")) == ["{detail} So does the help that you've had."]
}

test "when another tab sows, neither a look nor an open question gives away the new answer" {
  set_time_limit(120s)
  tab = open_tab("/")
  tab.click("Wild Patch")
  expect asks_first(tab)
  has_agreed = each(true, false)
  if has_agreed { tab.click("Show it") }
  save_text(tab, `{"last_level":"wild","wild_seed":2}`, is_heard: has_agreed)
  if not has_agreed { tab.click("Show it") }
  wait(100ms)
  wait_for_goal(tab)
  expect tab.count(css(".scene .leaf")) == 10 and plant(tab) == "Yours"

  // Nor does this tab turn to it when another looks.
  other = open_tab("/")
  see_answer(other)
  wait(100ms)
  expect plant(tab) == "Yours" and not asks_first(tab)
}

test "a browser that won't save still shows the answer, asks once, and keeps the plant" {
  set_time_limit(120s)
  tab = open_tab("/")
  tab.set_storage_full(true)
  tab.type("Turn", "77")
  see_answer(tab)
  expect plant(tab) == "Page's best"
  tab.click("Yours")
  expect readings(tab)[1] == "77° E" and not asks_first(tab)
}
