import test_tabs { open_tab, wait }
import ../helpers { readings }

with test_tabs

test "starting over can still be undone after a look at another plot, in this tab or another" {
  set_time_limit(120s)
  (tab, other) = (open_tab("/"), open_tab("/"))
  tab.type("Turn", "77")
  tab.click("Start over")
  looker = each(other, tab)
  looker.click("Open Bed")
  looker.click("First Leaves")
  wait(100ms)
  expect tab.is_enabled("Undo")
  tab.click("Undo")
  expect readings(tab)[1] == "77° E"
}
