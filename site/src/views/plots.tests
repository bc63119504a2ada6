import test_tabs { BrowserTab, css, open_tab, wait }

with test_tabs

fn is_name_in_view(tab: BrowserTab) -> Bool {
  (bar, name) = (tab.bounding_box(css("nav")), tab.bounding_box(css("nav [aria-current=true]")))
  name.x >= bar.x and name.x + name.width <= bar.x + bar.width
}

test "on a phone, Crowded Corner's name is in view after a reload" {
  set_time_limit(120s)
  tab = open_tab("/")
  tab.resize(390, 800)
  tab.click("Crowded Corner")
  tab.reload()
  expect is_name_in_view(tab)
}

test "on a phone, the picture, the leaf's sliders and Run the day show together" {
  set_time_limit(120s)
  tab = open_tab("/")
  tab.resize(390, 800)
  tab.click("Crowded Corner")
  tab.scroll_by(css("h2"), 0.0, tab.bounding_box(css(".scene")).y - 1.0)
  wait(500ms)
  for target in [css(".scene"), "Turn", "Tilt", "Run the day"] {
    box = tab.bounding_box(target)
    expect box.y >= 0.0 and box.y + box.height <= 800.0
  }
}
