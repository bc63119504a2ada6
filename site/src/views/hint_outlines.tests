import test_tabs { BrowserTab, css, open_tab }
import ../helpers { Unmeasured, arrange, blade, needs_a_trade, points_of, readings, take_hint }
import ./layout { Layout }

with test_tabs, Layout = Unmeasured {}

// The shape of each outline that's drawn.
fn outlines(tab: BrowserTab) -> List<Text> {
  ["1", "2", "3", "4"]
    .map(leaf => css(".outline[data-for='{leaf}'] .dashes"))
    .filter(target => tab.count(target) > 0)
    .filter_map(target => tab.attribute(target, "d"))
}

// The hour's rays, and every dot and shadow in the picture.
fn light(tab: BrowserTab) -> List<Text?> {
  parts = ["1", "2", "3", "4"].flat_map(leaf => {
    ["rays", "shade"].map(part => "[data-leaf='{leaf}'] .{part}")
  })

  (parts + [".ground-shadows :first-child"]).map(part => tab.attribute(css(part), "d"))
    + [some(tab.texts(css(".clock")).join(""))]
}

test "in each view, an outline is just where its leaf will be, and changes no light" {
  set_time_limit(120s)
  tab = open_tab("/")
  tab.click(each("Garden", "Close", "Above", "Sun's eye"))
  before = light(tab)
  take_hint(tab)
  expect outlines(tab).is_empty()
  tab.click("Show me")
  drawn = outlines(tab)
  expect light(tab) == before
  tab.click("Move it")
  expect drawn == [blade(tab, 2)] and outlines(tab).is_empty() and light(tab) != before
}

test "a trade has an outline for each leaf" {
  set_time_limit(120s)
  tab = open_tab("/")
  arrange(tab, needs_a_trade)
  take_hint(tab)
  tab.click("Show me")
  drawn = outlines(tab)
  tab.click("Move it")
  expect drawn == [blade(tab, 1), blade(tab, 2)]
}

test "a press on an outline goes to the leaf that's under it" {
  set_time_limit(120s)
  tab = open_tab("/")
  tab.click("Above")
  arrange(tab, needs_a_trade)
  take_hint(tab)
  tab.click("Show me")

  // Leaf 2 is the smaller, so its outline lies on leaf 1.
  for corner in points_of(outlines(tab)[1])[4..8] {
    tab.click("Select leaf 4")
    tab.point_at(css(".scene"), corner.x, corner.y)
    tab.pointer_down()
    tab.pointer_up()
    expect readings(tab)[0] == "Leaf 1"
  }
}
