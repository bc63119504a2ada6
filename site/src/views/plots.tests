import test_tabs { BrowserTab, css, open_blank_tab, open_tab, wait }
import ../helpers {
  pins_shown, posed, poses_shown, run_day, save_progress, toggle_pin, wait_for_goal,
}
import ../rules/challenge { Challenge }
import ../rules/progress { Progress, Record }

with test_tabs

fn is_name_in_view(tab: BrowserTab) -> Bool {
  (bar, name) = (tab.bounding_box(css("nav")), tab.bounding_box(css("nav [aria-current=true]")))
  name.x >= bar.x and name.x + name.width <= bar.x + bar.width
}

test "on a phone, Crowded Corner's name is in view after a reload" {
  set_time_limit(120s)
  tab = open_tab("/")
  tab.resize(390, 800)
  tab.click("Crowded Corner")
  tab.reload()
  expect is_name_in_view(tab)
}

test "on a phone, the picture, the leaf's sliders and Run the day show together" {
  set_time_limit(120s)
  tab = open_tab("/")
  tab.resize(390, 800)
  tab.click("Crowded Corner")
  tab.scroll_by(css("h2"), 0.0, tab.bounding_box(css(".scene")).y - 1.0)
  wait(500ms)
  for target in [css(".scene"), "Turn", "Tilt", "Run the day"] {
    box = tab.bounding_box(target)
    expect box.y >= 0.0 and box.y + box.height <= 800.0
  }
}

test "on a phone, twelve leaves can be pinned, and Pin shows with the picture and the sliders" {
  set_time_limit(300s)
  tab = open_tab("/")
  tab.resize(390, 800)
  tab.click("Crowded Corner")
  wait_for_goal(tab)
  for leaf in [1, 12] { toggle_pin(tab, leaf) }
  for button in ["Spiral", "Start from this spiral"] { tab.click(button) }
  poses = poses_shown(tab)
  expect [poses[0], poses[11], poses[1]] == posed([(290, 0), (335, 0), (48, 15)])
  run_day(tab)
  expect tab.texts(css(".total strong")) == ["4,679"] and play_height(tab) <= 800.0

  for leaf in 2..=11 { toggle_pin(tab, leaf) }
  tab.click("Start over")
  expect poses_shown(tab) == poses and pins_shown(tab).size == 12
  run_day(tab)
  expect tab.texts(css(".total strong")) == ["4,679"]
  for part in ["html", ".leaf-controls", "#leaf-table"] {
    expect not tab.overflows_horizontally(css(part))
  }
}

test "Pin makes no leaf's heading taller than its arrows, so what fitted a phone still does" {
  set_time_limit(300s)
  tab = open_blank_tab()
  if each(false, true) { tab.add_touch_screen() }
  tab.visit("/")
  tab.resize(each(390, 360), 800)
  tab.click("Crowded Corner")
  for _ in 0..12 {
    tab.press("w")
    expect tab.bounding_box(css(".leaf-controls header")).height
      == tab.bounding_box("Next leaf up").height
  }
}

// How tall a window has to be, to show the picture and all that moves or runs it.
fn play_height(tab: BrowserTab) -> F64 {
  boxes =
    [css(".scene"), "Pin", "Turn", "Tilt", "Run the day"].map(target => tab.bounding_box(target))
  (boxes.map(box => box.y + box.height).max() else 0.0) - (boxes.map(box => box.y).min() else 0.0)
}

test "on any narrow screen, each plot's name is in view and its controls fit with its picture" {
  set_time_limit(300s)
  (width, height) = each((390, 800), (360, 640), (600, 700))
  tab = open_tab("/")
  tab.resize(width, height)

  for level in [Level.wild, :sprout, :autumn, :open_bed] {
    save_progress(tab, Progress { last_level: level.name })
    tab.reload()
    expect is_name_in_view(tab) and play_height(tab) <= F64(height)
  }
}

test "the open plot's name comes into view after Next plot, or when the screen narrows" {
  set_time_limit(120s)
  tab = open_tab("/")
  tab.resize(390, 800)
  challenge = Challenge(levels.plot_for(:neighbor, 1))
  var won = Progress { last_level: "neighbor" }
  won.records["neighbor"] = Record.of(challenge.best, challenge)
  save_progress(tab, won)
  tab.reload()
  wait_for_goal(tab)
  tab.click("Next plot")
  expect tab.has_text(css("h2"), "The Alley") and is_name_in_view(tab)

  tab.resize(800, 390)
  tab.click("Wild Patch")
  tab.resize(390, 800)
  wait(500ms)
  expect is_name_in_view(tab)
}
