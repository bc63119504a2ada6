// What fits on a narrow screen. A hint's fit is in hint_card.tests, and the table's in
// columns.tests.
import test_tabs { BrowserTab, css }
import ../helpers {
  expect_one_screen, open_window, pins_shown, posed, poses_shown, run_day, save_progress,
  toggle_pin, wait_for_goal,
}
import ../rules/levels { Level }
import ../rules/progress { Progress }

with test_tabs

fn scroll_to_picture(tab: BrowserTab) {
  tab.hover(css("h2"))
  tab.scroll_by(css("h2"), 0.0, tab.bounding_box(css(".scene")).y - 1.0)
}

test "on a phone, the picture, the leaf's sliders and Run the day show together" {
  set_time_limit(120s)
  tab = open_window(390, 800)
  tab.click("Crowded Corner")
  scroll_to_picture(tab)
  expect_one_screen(tab, 800)
}

test "on any narrow screen, each plot's controls fit with its picture" {
  set_time_limit(300s)
  (width, height) = each((390, 800), (360, 640), (600, 700))
  tab = open_window(width, height)
  for level in [Level.wild, :sprout, :autumn, :open_bed] {
    save_progress(tab, Progress { last_level: level.name })
    tab.reload()
    scroll_to_picture(tab)
    expect_one_screen(tab, height)
  }
}

test "on a phone, twelve leaves can be pinned, and Pin shows with the picture and the sliders" {
  set_time_limit(300s)
  tab = open_window(390, 800)
  tab.click("Crowded Corner")
  wait_for_goal(tab)
  for leaf in [1, 12] { toggle_pin(tab, leaf) }
  for button in ["Spiral", "Start from this spiral"] { tab.click(button) }
  poses = poses_shown(tab)
  expect [poses[0], poses[11], poses[1]] == posed([(290, 0), (335, 0), (48, 15)])
  run_day(tab)
  expect tab.texts(css(".total strong")) == ["4,679"]
  scroll_to_picture(tab)
  expect_one_screen(tab, 800)

  for leaf in 2..=11 { toggle_pin(tab, leaf) }
  tab.click("Start over")
  expect poses_shown(tab) == poses and pins_shown(tab).size == 12
  run_day(tab)
  expect tab.texts(css(".total strong")) == ["4,679"]
  for part in ["html", ".leaf-controls", "#leaf-table"] {
    expect not tab.overflows_horizontally(css(part))
  }
}

test "Pin makes no leaf's heading taller than its arrows, so what fitted a phone still does" {
  set_time_limit(300s)
  tab = open_window(each(390, 360), 800, has_touch: each(false, true))
  tab.click("Crowded Corner")
  for _ in 0..12 {
    tab.press("w")
    expect tab.bounding_box(css(".leaf-controls header")).height
      == tab.bounding_box("Next leaf up").height
  }
}
