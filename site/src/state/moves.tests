import test_tabs { css, open_tab }
import ../helpers { Unmeasured, readings, save_text, saved_text }
import ../views/layout { Layout }

with test_tabs, Layout = Unmeasured {}

// A second finger can press Start over in the middle of a move.
test "Start over does nothing if finishing a move shows that another tab has sown" {
  set_time_limit(120s)
  tab = open_tab("/")
  tab.click("Wild Patch")
  tab.hover(css(".knob.tilt"))
  tab.pointer_down()
  tab.point_at(css(".scene"), 0.0, -200.0)
  expect readings(tab)[2] == "45° up"
  sown = `{"last_level":"wild","wild_seed":2}`
  save_text(tab, sown, is_heard: false)
  tab.fire_event("Start over", "click")
  expect tab.count(css(".scene .leaf")) == 10 and tab.is_disabled("Undo")
  expect not (saved_text(tab) else "").contains("turn")
}
