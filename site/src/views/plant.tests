import test_tabs { css, open_tab }
import ../helpers { arrange, posed, readings, run_day }
import ../picture/camera
import ../rules/levels

with test_tabs

test "where two leaves cut through each other, each is on top where it's nearer the sun" {
  set_time_limit(120s)
  tab = open_tab("/")
  poses = posed([(0, 0), (0, 0), (180, 15), (180, -15)])
  arrange(tab, poses)
  tab.click("Sun's eye")
  tab.type("Hour", "12")

  // Both spots are on leaf 4, and the second is under leaf 3's tip.
  plot = levels.plot_for(:sprout, 1)
  eye = camera.close_up(plot.season.sun_at(12.0))
  for (along, leaf) in [(0.1, "Leaf 4"), (0.85, "Leaf 3")] {
    at = eye.project(plot.placed(poses)[3].point_at(Spot { along, across: 0.0 }))
    tab.point_at(css(".scene"), at.x, at.y)
    tab.pointer_down()
    tab.pointer_up()
    expect readings(tab)[0] == leaf
  }

  expect tab.texts(css(".clock span")) == ["396 rays caught"]
  run_day(tab)
  expect tab.texts(css(".total strong")) == ["3,207"]
}
