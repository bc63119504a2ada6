import test_tabs { BrowserTab, css, open_tab }
import ../helpers { Unmeasured, points_of, wait_for_goal }
import ../picture/camera { Point }
import ../rules/beam
import ../rules/day
import ../rules/levels
import ../rules/seedling
import ../rules/space { Heading }
import ./layout { Layout }

with test_tabs, Layout = Unmeasured {}

// The corners of a path that has only straight lines.
fn corners(tab: BrowserTab, selector: Str) -> List<Point> {
  points_of(tab.attribute(css(selector), "d") else panic("there's no such path"))
}

fn furthest(points: [Point]) -> Point {
  points.max_by(point => point.length().ordered_bits()) else Point {}
}

// From above, the stem is at (0, 0), with north below it and east to the left.
test "a leaf is drawn where it points, and looks shorter from above once it's tilted" {
  tab = open_tab("/")
  tab.click("Above")
  tab.type("Turn", "90")
  lowest = levels.plot_for(:sprout, 1).leaves[0]
  reach = 1.45 * (lowest.stalk + lowest.length)
  expect (furthest(corners(tab, "[data-leaf='1'] .blade")) - Point { x: -reach }).length() < 0.2

  tab.type("Turn", "0")
  tab.type("Tilt", "45")
  expect (furthest(corners(tab, "[data-leaf='1'] .blade")) - Point { y: 0.7071 * reach }).length()
    < 0.2
  expect corners(tab, ".selection") == corners(tab, "[data-leaf='1'] .blade")
}

test "shadows fall to the west in the morning, and to the east in the evening" {
  tab = open_tab("/")
  tab.click("Above")
  tab.type("Hour", "7")
  expect corners(tab, ".ground-shadows > :first-child").all(corner => corner.x > 0.0)
  tab.type("Hour", "17")
  expect corners(tab, ".ground-shadows > :first-child").all(corner => corner.x < 0.0)
}

// At noon in September the sun is 50 degrees up in the south, and in June it would be 73.
test "a plot's shadows are cast by its own season's sun" {
  set_time_limit(120s)
  tab = open_tab("/")
  tab.click("Low Sun")
  tab.click("Above")
  tab.type("Hour", "12")
  fall = 1.45 * levels.plot_for(:autumn, 1).leaves[0].height / 50.0.to_radians().tan()
  (blade, shadows) =
    (corners(tab, "[data-leaf='1'] .blade"), corners(tab, ".ground-shadows > :first-child"))
  for corner in blade {
    expect shadows.any(shadow => (shadow - corner - Point { y: fall }).length() < 0.2)
  }
}

test "a ray's dot is drawn where that season's ray lands" {
  set_time_limit(120s)
  tab = open_tab("/")
  tab.click("Low Sun")
  tab.click("Above")
  tab.type("Hour", "9")
  caught = day.expose(levels.plot_for(:autumn, 1), seedling.huddle(10), 9).caught_by(9)
  places = caught.map(crossing => beam.at_hour(:autumn, 9).point_at(crossing))
  expect not places.is_empty()
  expect tab.attribute(css("[data-leaf='10'] .rays"), "d")
    == camera.close_up(Heading { bearing: 0.0, rise: 90.0 }).dots(places)
}

test "a rival casts its own shadows, and not the player's" {
  tab = open_tab("/")
  wait_for_goal(tab)
  own = corners(tab, ".ground-shadows > :first-child")
  tab.click("Spiral")
  shown = corners(tab, ".ground-shadows > :first-child")
  tab.click("Start from this spiral")
  expect shown != own and shown == corners(tab, ".ground-shadows > :first-child")
}

test "a shadow is drawn on a lower leaf, and none on the top one" {
  tab = open_tab("/")
  expect not corners(tab, "[data-leaf='2'] .shade").is_empty()
  expect corners(tab, "[data-leaf='4'] .shade").is_empty()
}

test "the selected leaf's size and height are given in centimeters" {
  tab = open_tab("/")
  expect tab.texts(css(".leaf-controls header p")) == ["heart, 111 cm², 13 cm up"]
}
