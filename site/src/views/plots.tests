import test_tabs { BrowserTab, css, open_blank_tab, open_tab, wait }
import ../helpers { open_window, save_progress, wait_for_goal }
import ../rules/challenge { Challenge }
import ../rules/progress { Progress, Record }

with test_tabs

fn is_name_in_view(tab: BrowserTab) -> Bool {
  (bar, name) = (tab.bounding_box(css("nav")), tab.bounding_box(css("nav [aria-current=true]")))
  name.x >= bar.x and name.x + name.width <= bar.x + bar.width
}

test "on a phone, Crowded Corner's name is in view after a reload" {
  set_time_limit(120s)
  tab = open_window(390, 800)
  tab.click("Crowded Corner")
  tab.reload()
  expect is_name_in_view(tab)
}

test "on any narrow screen, each plot's name is in view" {
  set_time_limit(300s)
  (width, height) = each((390, 800), (360, 640), (600, 700))
  tab = open_window(width, height)

  for level in [Level.wild, :sprout, :autumn, :open_bed] {
    save_progress(tab, Progress { last_level: level.name })
    tab.reload()
    expect is_name_in_view(tab)
  }
}

test "the open plot's name comes into view after Next plot, or when the screen narrows" {
  set_time_limit(120s)
  tab = open_window(390, 800)
  challenge = Challenge(levels.plot_for(:neighbor, 1))
  var won = Progress { last_level: "neighbor" }
  won.records["neighbor"] = Record.of(challenge.best, challenge)
  save_progress(tab, won)
  tab.reload()
  wait_for_goal(tab)
  tab.click("Next plot")
  expect tab.has_text(css("h2"), "The Alley") and is_name_in_view(tab)

  tab.resize(800, 390)
  tab.click("Wild Patch")
  tab.resize(390, 800)
  wait(500ms)
  expect is_name_in_view(tab)
}
