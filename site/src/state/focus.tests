import test_tabs { css, open_tab, wait }
import ../helpers { run_day, wait_for_goal }

with test_tabs

test "Turn has the focus again at evening" {
  set_time_limit(120s)
  tab = open_tab("/")
  tab.set_frame_rate(4)
  wait_for_goal(tab)
  tab.focus("Turn")
  tab.type("Turn", "100")
  tab.press("r")
  wait(6s)
  expect tab.is_visible("Run the day") and tab.is_focused("Turn")
}
