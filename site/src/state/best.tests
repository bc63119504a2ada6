import test_tabs { BrowserTab, css, open_tab, wait }
import ../helpers { arrange, cross, run_day, stars, start_day, top, wait_for_goal }

with test_tabs

// What the page says of the best day in First Leaves, and that plot's stars in the bar.
fn best(tab: BrowserTab) -> (Text, Int) {
  (tab.texts(css(".record")).join(""), stars(tab, "First Leaves"))
}

fn reload(tab: BrowserTab) {
  tab.reload()
  wait_for_goal(tab)
}

test "a day counts though the page is reloaded in the middle of it" {
  set_time_limit(120s)
  tab = open_tab("/")
  tab.set_frame_rate(4)
  arrange(tab, top)
  start_day(tab)
  wait(2s)
  reload(tab)
  expect best(tab) == ("Your best is 4,527.", 3)
}

test "a new best isn't given away before evening, and the old one isn't offered" {
  set_time_limit(120s)
  tab = open_tab("/")
  tab.set_frame_rate(4)
  arrange(tab, cross)
  run_day(tab)
  arrange(tab, top)
  expect tab.is_visible("Go back to it")
  start_day(tab)
  wait(1s)
  expect best(tab) == ("Your best is 4,204.", 0) and not tab.is_visible("Go back to it")
  wait(5s)
  expect best(tab) == ("Your best is 4,527.", 3)

  arrange(tab, cross)
  start_day(tab)
  reload(tab)
  expect best(tab) == ("Your best is 4,527.", 3)
}
