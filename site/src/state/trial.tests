import colors { Color }
import test_tabs { css, open_tab, wait }
import ../helpers { Unmeasured, fills, run_day, start_day, sun_x }
import ../picture/tint
import ../rules/levels
import ../rules/seedling
import ../views/layout { Layout }

with test_tabs, Layout = Unmeasured {}

const green = List.filled(4, tint.untinted)

fn first_tints(hour: sun.Hour) -> List<Color> {
  plot = levels.plot_for(:sprout, 1)
  tint.of_leaves(plot, day.run(plot, seedling.huddle(4)).score_by(hour))
}

test "a day goes from seven to five, and the leaves take on color as it does" {
  tab = open_tab("/")
  tab.set_frame_rate(10)
  expect fills(tab) == green
  start_day(tab)
  expect tab.texts(css(".clock strong")) == ["7:00"] and sun_x(tab) < -250.0
  wait(2500ms)
  expect tab.texts(css(".clock strong")) == ["12:00"] and fills(tab) == first_tints(12)
  wait(2s)
  expect sun_x(tab) > 250.0
  wait(1s)
  expect tab.is_visible("Run the day") and fills(tab) == first_tints(17)
  expect tab.texts(css(".clock strong")) == ["10:00"]
}

test "skipping to evening gives the same colors" {
  tab = open_tab("/")
  run_day(tab)
  expect fills(tab) == first_tints(17)
}

test "leaves can't be moved while the day runs" {
  tab = open_tab("/")
  tab.type("Turn", "10")
  start_day(tab)
  for control in ["Turn", "Tilt", "Hour", "Undo", "Start over"] { expect tab.is_disabled(control) }
  expect tab.count(css(".knob")) == 0
  tab.click("Skip to evening")
  expect not tab.is_disabled("Turn") and tab.count(css(".knob")) == 2
}

test "the colors go once a leaf has moved, and come back if that's undone" {
  tab = open_tab("/")
  run_day(tab)
  tab.type("Turn", "10")
  expect fills(tab) == green and tab.count(css(".legend")) == 0
  tab.click("Undo")
  expect fills(tab) == first_tints(17) and tab.count(css(".legend")) == 1
}

test "going to another plot ends the day, and doesn't color that plot's leaves" {
  tab = open_tab("/")
  start_day(tab)
  tab.click("Open Bed")
  expect tab.is_visible("Run the day") and fills(tab) == green + green
}
